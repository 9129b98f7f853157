import ./checksum { Checksum, Method }
import ./lookalikes
import ./model

// The least cost of each checksum that fixes within the first `room` bytes can give.
fn Front.costs_within(self, room: Size) -> Map<Int, Int> {
  var costs = Map<Int, Int>()
  for number in 0..@ring.method.range() {
    if not @ring.method.is_state(number) { continue }
    state = @ring.state_of(number)
    if @least_ends([state; lanes])[0] > min(room, far) { continue }
    if @cheapest_within(state, u32(room)) is some(label) { costs[number] = @cost_of(label) }
  }

  costs
}

// States share buckets only under a checksum of over 12 bits, and two fronts usually meet long
// before a table has to grow. The second line reuses the table, and its fixes end around `far`.
test "a front that outgrows its table has the model's cost for every state" {
  set_time_limit(120s)
  (method, letters) = each(
    (Method.crc(13, 0x1CF5), 12),
    (Method.sum(10_007, 31), 12),
    (Method.fletcher(67), 16),
    (Method.crc(15, 0x4599), 12),
  )
  confusions = lookalikes.parse("O 0\nl 1 2\nl I 3")
  var finder = MoveFinder(Checksum(method), confusions), front = Front(finder.ring, :forward)
  for indent in [0, far - 4] {
    scanned = "#".repeat(indent) + "Ol".repeat(letters / 2)
    finder.begin(scanned)
    finder.prepare(exhausted)
    front.restart(finder, finder.ring.state_of(finder.checksum.of(scanned)))
    while front.next_cost != exhausted { front.grow(finder) }
    expect front.first_mask < front.mask

    for room in [scanned.size - 3, scanned.size - 1, scanned.size] {
      var expected = Map<Int, Int>()
      for start, cost in model.least_costs(
        model.Formula { method },
        confusions.rows,
        scanned[..room],
      ) {
        expected[model.checksum_of(model.Formula { method, start }, scanned[room..])] = cost
      }

      expect front.costs_within(room) == expected
    }
  }
}
