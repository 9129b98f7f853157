// Weighs a page's readings against each other, and finds the winners.
//
// A page is given a part at a time, and its total is a part like any line, with a negative share.
// The slack is cut as the parts come in, so there are never more readings than are allowed.

// One way to read a part of the page, and what it then adds to the page's sum.
pub data Offer { extra: Int, share: Int }

// `picks` leaves out the parts that take their first offer, which on a long page is nearly all.
pub type PageReading { picks: Map<Size, Size>, extra: Int, sum: Int }

// Returns which of its offers the part takes.
pub fn PageReading.pick(self, part: Size) -> Size { @picks.get(part) else 0 }

fn PageReading.with_offer(take self, part: Size, pick: Size, offer: Offer) -> PageReading {
  if pick != 0 { @picks[part] = pick }
  @extra += offer.extra
  @sum += offer.share
  self
}

// A page may have this many readings within its slack.
pub fn most_readings(range: Size) -> Size { range / 100 }

pub type Contest {
  range: Size,
  pub readonly slack: Int,  // It's -1 if even the readings with no extra are too many.
  part_count: Size,
  settled: Int = 0,  // What the parts with no choice add, which the readings' sums leave out.

  // All of the readings within the slack, of the parts so far. None has less extra than the first.
  readings: List<PageReading>,
}

pub fn Contest.new(range: Size, slack: Int) -> Contest {
  require slack >= 0

  Contest {
    range,
    slack,
    part_count: 0,
    readings: [PageReading { picks: Map(), extra: 0, sum: 0 }],
  }
}

// Returns the most extra that the next part can have, or none if no reading is left.
pub fn Contest.room(self) -> Int? { @slack - (try @readings.first()).extra }

// Adds a part, with its offers in order of their extras. Each part after the first has to have an
// offer with no extra, or the slack might have been cut for readings that come to nothing.
pub fn Contest.add(edit self, offers: [Offer]) {
  if offers is [only] and only.extra == 0 and @readings.size <= most_readings(@range) {
    @settled += only.share
  } else {
    @slack = @cut_slack(offers)
    @readings = @extended(offers)
  }

  @part_count += 1
}

// Returns each reading with each offer that the slack has room for.
fn Contest.extended(self, offers: [Offer]) -> List<PageReading> {
  var longer = List<PageReading>()
  for reading in @readings {
    for pick, offer in offers {
      if offer.extra > @slack - reading.extra { break }
      longer.push(reading.with_offer(@part_count, pick, offer))
    }
  }

  longer
}

// Returns the most slack that leaves few enough readings, once they have one of these offers.
fn Contest.cut_slack(self, offers: [Offer]) -> Int {
  if not @is_crowded(offers, @slack) { return @slack }

  var low = 0, high = @slack
  while low < high {
    middle = low + (high - low) / 2
    if @is_crowded(offers, middle) { high = middle } else { low = middle + 1 }
  }

  high - 1
}

fn Contest.is_crowded(self, offers: [Offer], slack: Int) -> Bool {
  count =
    @readings.sum(reading => offers.partition_point(offer => offer.extra <= slack - reading.extra))
  count > most_readings(@range)
}

// Returns the readings that add up with the least extra.
pub fn Contest.winners(self) -> List<PageReading> {
  fitting = @readings.filter(reading => (reading.sum + @settled).floor_mod(@range) == 0)
  best = fitting.min_by(reading => reading.extra) else return []
  fitting.filter(reading => reading.extra == best.extra)
}
