// Weighs a page's readings against each other, and finds the winners.
//
// A page is given a part at a time, and its total is a part like any line, with a negative share.
// The slack is cut as the parts come in, so there are never more readings than are allowed.
import ./chance { most_attempts }

part proofs/contest

// One way to read a part of the page, and what it then adds to the page's sum.
pub data Offer { extra: Int, share: Int } where extra >= 0

// `picks` leaves out the parts that take their first offer, which on a long page is nearly all.
pub type PageReading { picks: Map<Size, Size>, extra: Int, sum: Int }

// Returns which of its offers the part takes.
pub fn PageReading.pick(self, part: Size) -> Size { @picks.get(part) else 0 }

fn PageReading.with_offer(take self, part: Size, pick: Size, offer: Offer) -> PageReading {
  claim result.extends(old self, part, pick, offer)

  if pick != 0 { @picks[part] = pick }
  @extra += offer.extra
  @sum += offer.share
  self
}

pub type Contest {
  pub readonly range: Size,
  pub readonly slack: Int,  // It's -1 if even the readings with no extra are too many.
  part_count: Size,
  settled: Int = 0,  // What the parts with no choice add, which the readings' sums leave out.

  // All of the readings within the slack, of the parts so far. None has less extra than the first.
  readings: List<PageReading>,
  pub readonly parts: ProofOnly<List<List<Offer>>> = proof_only([]),
}
  claim @range > 0 and @part_count == @parts.size
  claim are_real(@readings, @parts, @settled, @slack)
  claim are_complete(@readings, @parts, @settled, @slack)

pub fn Contest.new(range: Size, slack: Int) -> Contest {
  require range > 0 and slack >= 0

  Contest {
    range,
    slack,
    part_count: 0,
    readings: [PageReading { picks: Map(), extra: 0, sum: 0 }],
  }
}

// Returns the most extra that the next part can have, or none if no reading is left.
pub fn Contest.room(self) -> Int? { @slack - (try @readings.first()).extra }

// Adds a part, with its offers in order of their extras. Each part after the first has to have an
// offer with no extra, or the slack might have been cut for readings that come to nothing.
pub fn Contest.add(edit self, offers: [Offer]) {
  require are_in_order(offers)
  claim @parts == old @parts + [offers] and @range == old @range and @slack <= old @slack

  if offers is [only] and only.extra == 0 and @readings.size <= most_attempts(@range) {
    proof settling_keeps_all(@readings, @parts, @settled, @slack, offers)
    @settled += only.share
  } else {
    slack = @cut_slack(offers)
    longer = extended(@readings, @part_count, offers, slack)
    proof extending_keeps_all(
      @readings, longer, @parts, @part_count, @settled, @slack, slack, offers,
    )
    (@readings, @slack) = (longer, slack)
  }

  @part_count += 1
  @parts = proof_only(@parts + [offers])
}

// Returns each reading with each offer that the slack has room for.
fn extended(readings: [PageReading], part: Size, offers: [Offer], slack: Int) -> List<PageReading> {
  proved require are_in_order(offers)
  claim all_extend(result, readings, part, offers, slack)
  claim every reading in readings {
    has_extensions(result, reading, part, offers, offers.size, slack)
  }

  var longer = List<PageReading>()
  for done, reading in readings {
    for pick, offer in offers {
      invariant every i in 0..done {
        has_extensions(longer, readings[i], part, offers, offers.size, slack)
      }

      invariant has_extensions(longer, reading, part, offers, pick, slack)

      if offer.extra > slack - reading.extra { break }
      longer.push(reading.with_offer(part, pick, offer))
    }
  }

  longer
}

// Returns the most slack that leaves few enough readings, once they have one of these offers.
fn Contest.cut_slack(self, offers: [Offer]) -> Int {
  claim result <= @slack

  if not @has_too_many_readings(offers, @slack) { return @slack }

  var low = 0, high = @slack
  while low < high {
    middle = low + (high - low) / 2
    if @has_too_many_readings(offers, middle) { high = middle } else { low = middle + 1 }
  }

  high - 1
}

fn Contest.has_too_many_readings(self, offers: [Offer], slack: Int) -> Bool {
  count =
    @readings.sum(reading => offers.partition_point(offer => offer.extra <= slack - reading.extra))
  count > most_attempts(@range)
}

// Returns the readings that add up with the least extra.
pub fn Contest.winners(self) -> List<PageReading> {
  // Each winner is a reading of the page that adds up, within the slack.
  claim every winner in result {
    any way: Way {
      @has_as(way, winner) and way.adds_up(@parts, @range) and way.extra(@parts) <= @slack
    }
  }

  // The harm: a reading wins though a cheaper one adds up, or one that's as cheap is passed over.
  claim every way: Way {
    if way.is_of(@parts) and way.adds_up(@parts, @range) {
      (every winner in result { winner.extra <= way.extra(@parts) })
        and (way.extra(@parts) > @slack
          or any winner in result { winner.extra < way.extra(@parts) or @has_as(way, winner) })
    }
  }

  // The harm: so many readings are tried that one may well add up by chance.
  claim every winner in result {
    100 * @readings.size <= @range and are_complete(@readings, @parts, @settled, winner.extra)
  }

  if @readings.size > most_attempts(@range) { panic("the slack wasn't cut far enough") }

  fitting = @readings.filter(reading => (reading.sum + @settled).floor_mod(@range) == 0)
  best = fitting.min_by(reading => reading.extra) else return []
  fitting.filter(reading => reading.extra == best.extra)
}

fn are_in_order(offers: [Offer]) -> Bool { offers.map(offer => offer.extra).is_sorted() }

// The rest is only for claims.

// A page reading in full, with a pick for every part.
pub spec data Way { picks: List<Int> }

pub spec fn Way.is_of(self, parts: [List<Offer>]) -> Bool {
  @picks.size == parts.size and every i in 0..parts.size { 0 <= @picks[i] < parts[i].size }
}

pub spec fn Way.extra(self, parts: [List<Offer>]) -> Int {
  offer = @last_offer(parts) else return 0
  @without_last().extra(parts[..parts.size - 1]) + offer.extra
}

pub spec fn Way.sum(self, parts: [List<Offer>]) -> Int {
  offer = @last_offer(parts) else return 0
  @without_last().sum(parts[..parts.size - 1]) + offer.share
}

pub spec fn Way.adds_up(self, parts: [List<Offer>], range: Int) -> Bool {
  range > 0 and @sum(parts).floor_mod(range) == 0
}

spec fn Way.last_offer(self, parts: [List<Offer>]) -> Offer? {
  (try parts.last()).get(try @picks.last())
}

spec fn Way.without_last(self) -> Way { Way { picks: @picks[..max(@picks.size - 1, 0)] } }

// Whether the reading has the way's picks and no others, and has its extra and its sum right.
spec fn PageReading.stands_for(self, way: Way, parts: [List<Offer>], settled: Int) -> Bool {
  way.is_of(parts)
    and (every part: Size { (@picks.get(part) else 0) == (way.picks.get(part) else 0) })
    and @extra == way.extra(parts)
    and @sum + settled == way.sum(parts)
}

pub spec fn Contest.has_as(self, way: Way, reading: PageReading) -> Bool {
  reading.stands_for(way, @parts, @settled)
}

spec fn are_real(readings: [PageReading], parts: [List<Offer>], settled: Int, slack: Int) -> Bool {
  every reading in readings {
    reading.extra <= slack and any way: Way { reading.stands_for(way, parts, settled) }
  }
}

spec fn are_complete(
  readings: [PageReading],
  parts: [List<Offer>],
  settled: Int,
  slack: Int,
) -> Bool {
  every way: Way {
    if way.is_of(parts) and way.extra(parts) <= slack {
      any reading in readings { reading.stands_for(way, parts, settled) }
    }
  }
}
