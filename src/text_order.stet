// Sorts texts that differ from each other in only a few places, as a line's repairs do.
//
// Comparing two of them passes over a long common prefix, and tells just one bit. So this takes one
// text, and deals out all the others by where they first differ from it, and in which direction.
import masks
import ./buffer { block }

// Texts are compared this many bytes at a time, so there have to be as many after the last one.
const window = block

// A text in a list of bytes, and a number of the caller's.
pub data Entry { start: Size, size: u32, tag: u32 }

const few = 6

// Past this many rounds of dealing, the texts aren't of the kind that it suits.
const max_rounds = 24

// The texts have to be different.
pub simd fn sort(edit entries: [Entry], bytes: [u8]) {
  if entries.size <= few { return sort_few(edit entries, bytes, 0) }

  var spare = copy entries, piles = List.filled(entries.size, u8(0))
  deal(edit entries, bytes, 0, max_rounds, edit spare, edit piles)
}

// The entries' first `common` bytes are the same.
simd fn deal(
  edit entries: [Entry],
  bytes: [u8],
  common: Size,
  rounds: Int,
  edit spare: [Entry],
  edit piles: [u8],
) {
  if rounds == 0 {
    return entries.sort_by(entry => bytes[entry.start..][..entry.size])
  }

  pivot = entries[entries.size / 2]
  var ends = [u32(0); 2 * window + 2]
  for i, entry in entries {
    pile = pile_of(entry, pivot, bytes, common)
    (piles[i], spare[i]) = (u8(pile), entry)
    ends[pile + 1] += 1
  }

  var crowded: u64 = 0  // A bit for each pile but the middle one that has several entries.
  for pile in 0..=2 * window {
    if pile != window {
      crowded |= u64(ends[pile + 1] > 1) << (pile - Int(pile > window))
    }

    ends[pile + 1] += ends[pile]
  }

  for i, entry in spare[..entries.size] {
    entries[ends[piles[i]]] = entry
    ends[piles[i]] += 1
  }

  if ends[window] - ends[window - 1] > 1 {
    deal(
      edit entries[ends[window - 1]..ends[window]],
      bytes,
      common + window,
      rounds - 1,
      edit spare,
      edit piles,
    )
  }

  while crowded != 0 {
    bit = crowded.trailing_zeros()
    pile = bit + Int(bit >= window)
    edit part = entries[if pile == 0 { 0 } else { ends[pile - 1] }..ends[pile]]
    shared = common + min(pile, 2 * window - pile)
    if part.size <= few {
      sort_few(edit part, bytes, shared)
    } else {
      deal(edit part, bytes, shared, rounds - 1, edit spare, edit piles)
    }

    crowded &= crowded - 1
  }
}

// Pile n has the texts that go before the pivot after n more bytes that are the same, and pile
// `2 * window - n` those that go after it. The middle pile has those that the window can't tell.
inline fn pile_of(entry: Entry, pivot: Entry, bytes: [u8], common: Size) -> Size {
  (own, other) = (bytes[entry.start + common..][..window], bytes[pivot.start + common..][..window])
  differing = u64(masks.bitmask_x32(k => own[k] != other[k])).trailing_zeros()
  left = Int(min(entry.size, pivot.size)) - common
  if min(differing, left) >= window { return window }

  // A text that ends goes before one that goes on.
  order = if differing < left {
    Int(own[differing]) - Int(other[differing])
  } else {
    Int(entry.size) - Int(pivot.size)
  }

  window + order.sign() * (window - min(differing, left))
}

inline fn sort_few(edit entries: [Entry], bytes: [u8], common: Size) {
  for next in 1..entries.size {
    entry = entries[next]
    var place = next
    while place > 0 and is_before(entry, entries[place - 1], bytes, common) {
      entries[place] = entries[place - 1]
      place -= 1
    }

    entries[place] = entry
  }
}

inline fn is_before(a: Entry, b: Entry, bytes: [u8], common: Size) -> Bool {
  var from = common, pile = pile_of(a, b, bytes, from)
  while pile == window {
    from += window
    pile = pile_of(a, b, bytes, from)
  }

  pile < window
}
