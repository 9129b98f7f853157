import ./model

test "adds, subtracts and multiplies as the method does" (x: u32, y: u32, z: u32) {
  for method in model.formulas.map(formula => formula.method) + [:fletcher(1024), :crc(20, 9)] {
    ring = Ring(method)
    [a, b, factor] = [x, y, z].map(drawn => {
      number = Int(drawn) % method.range()
      if method.is_state(number) { number } else { 1 }
    }) else panic("there are three")

    (left, right) = (ring.state_of(a), ring.state_of(b))
    expect ring.number_of(ring.add(left, right)) == method.add(a, b)
    expect ring.number_of(ring.subtract(left, right)) == method.subtract(a, b)
    expect ring.number_of(ring.times(left, ring.scale_by(factor))) == method.multiply(a, factor)
  }
}

test "a table with a bucket for each number tells Fletcher's states apart" {
  modulus = each(2, 3, 255, 300)
  method = Method.fletcher(modulus)
  ring = Ring(method)
  var is_taken = List.filled(method.range(), false)
  for number in 0..method.range() {
    if not method.is_state(number) { continue }
    bucket = Int(ring.hash(ring.state_of(number))) % method.range()
    expect not is_taken[bucket]
    is_taken[bucket] = true
  }
}
