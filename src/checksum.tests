import ./model

test "gives the published check values" {
  expect Checksum(:crc(8, 0x07)).of("123456789") == 0xF4
  expect Checksum(:crc(7, 0x09)).of("123456789") == 0x75
  expect Checksum(:crc(16, 0x1021)).of("123456789") == 0x31C3
  expect Checksum(:crc(16, 0x1021), 0xFFFF).of("123456789") == 0x29B1
  expect Checksum(:fletcher(255)).of("abcde") == 0xC8F0
}

test "agrees with the model" (text: List<u8>) {
  for formula in model.formulas {
    checksum = Checksum(formula.method, formula.start, formula.ignored)
    expect checksum.of(text) == model.checksum_of(formula, text)
  }
}

test "agrees with the model at every length of the first block, and past the short buffer" {
  text = List.filled_by(300, i => if i % 7 == 3 { u8(' ') } else { u8.wrap(i * i + 89 * i + 200) })
  for formula in model.formulas {
    checksum = Checksum(formula.method, formula.start, formula.ignored)
    for size in List.filled_by(26, i => i) + [255, 256, 300] {
      expect checksum.of(text[..size]) == model.checksum_of(formula, text[..size])
    }
  }
}

test "a step is a multiplication and an addition, and can be undone" (number: u32, byte: u8) {
  for formula in model.formulas {
    method = formula.method
    state = Int(number) % method.range()
    if not method.is_state(state) { continue }
    next = model.checksum_of(model.Formula { method, start: state }, [byte])
    expect method.add(method.multiply(state, method.shift()), method.term(byte)) == next
    expect method.multiply(method.subtract(next, method.term(byte)), method.unshift()) == state
  }
}

test "the largest settings don't overflow on a long line" {
  text = List.filled(200_000, u8(255))
  method = each(Method.sum(max_states, max_states - 1), Method.fletcher(1024), Method.crc(20, 9))
  start = max_states - 1
  expect Checksum(method, start).of(text)
    == model.checksum_of(model.Formula { method, start }, text)
}
