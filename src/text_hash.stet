// Hashes a line with some fixes made, in a few steps for each fix and without writing it out.
//
// The hash is the sum of each byte times `base` to the power of its place, modulo 2^64, less that
// of the scanned text. All of the arithmetic here is meant to wrap.
import ./lookalikes { Confusion, Fix }

const base: u64 = 0x9E37_79B9_7F4A_7C15
const inverse_base: u64 = 0xF1DE_83E1_9937_733D

expect base *% inverse_base == 1

// `weight` is what the fixes have multiplied the terms of the bytes after them by.
pub data TextHash { sum: u64 = 0, weight: u64 = 1 }

pub inline fn TextHash.key_with(self, number: u32) -> u32 {
  u32(((@sum ^ (@sum >> 32) ^ u64(number)) *% base) >> 32)
}

type Row { meant: u64, scale: u64, seen_size: u32 }

// An offset's power of `base`, and the sum of the terms from there on.
type Place { power: u64, tail: u64 }

pub type TextHasher { rows: List<Row>, places: List<Place> = [] }

pub fn TextHasher.new(rows: [Confusion]) -> TextHasher { TextHasher { rows: rows.map(row_for) } }

fn row_for(confusion: Confusion) -> Row {
  var meant: u64 = 0, scale: u64 = 1
  for byte in confusion.meant.bytes {
    meant +%= term(byte) *% scale
    scale *%= base
  }

  for _ in 0..confusion.seen.size { scale *%= inverse_base }
  Row { meant, scale, seen_size: u32(confusion.seen.size) }
}

// A zero byte has to count for something.
inline fn term(byte: u8) -> u64 { u64(byte) + 1 }

pub fn TextHasher.begin(edit self, scanned: [u8]) {
  @places.grow_to(scanned.size + 1, Place { power: 0, tail: 0 })
  var power: u64 = 1, tail: u64 = 0
  for edit place in @places[..scanned.size + 1] {
    place.power = power
    power *%= base
  }

  @places[scanned.size].tail = 0
  for at, byte in reverse scanned {
    tail +%= term(byte) *% @places[at].power
    @places[at].tail = tail
  }
}

// Returns the hash with one more fix made, to the right of the others, and where that fix ends.
pub inline fn TextHasher.after(self, hash: TextHash, fix: Fix) -> (TextHash, u32) {
  row = @rows[fix.row]
  end = fix.at + row.seen_size
  place = @places[fix.at]
  change = place.power *% row.meant +% row.scale *% @places[end].tail -% place.tail
  (TextHash { sum: hash.sum +% hash.weight *% change, weight: hash.weight *% row.scale }, end)
}

test "fixes that give one text give one hash" {
  var hasher = TextHasher(lookalikes.parse(`"" .` + "\n" + `. ""` + "\nab a.b").rows)
  hasher.begin("ab..c")
  sums = [[(1, 0), (2, 1)], [(1, 0), (3, 1)], [(0, 2), (3, 1)], [(0, 0), (3, 1)]].map(fixes => {
    var hash = TextHash {}
    for (at, row) in fixes {
      hash = hasher.after(hash, Fix { at: u32(at), row: u32(row) }).0
    }

    hash.sum
  })

  expect sums[0] == sums[1] and sums[1] == sums[2] and sums[2] != sums[3]
}
