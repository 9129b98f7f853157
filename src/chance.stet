// How far a total can be trusted. Enough attempts will meet any total by chance.

// The most attempts that may be made at a total of this range. It limits both a page's tries, which
// are its choices of rivals (page_total.stet), and its readings within the slack (contest.stet).
pub fn most_attempts(range: Size) -> Size { range / 100 }
