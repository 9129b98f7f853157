// All of a page's possible repairs, end to end. There can be tens of thousands.
import ./buffer { Buffer }
import ./lookalikes { Confusion, Fix }

// Where a repair's text and fixes are.
pub data Listed { text: Size, text_end: Size, fixes: Size, fixes_end: Size }

pub data Repairs { texts: Buffer = Buffer(), fixes: List<Fix> = [] }

pub inline fn Repairs.text_of(self, repair: Listed) -> [u8] {
  claim result == @listed_text(repair)

  @texts.contents()[repair.text..repair.text_end]
}

pub spec fn Repairs.listed_text(self, repair: Listed) -> [u8] {
  @texts.between(repair.text, repair.text_end)
}

pub inline fn Repairs.fixes_of(self, repair: Listed) -> [Fix] {
  @fixes[repair.fixes..repair.fixes_end]
}

// A long list is read in another order than it was written in, and won't be in the cache.
pub inline fn Repairs.prefetch(self, repair: Listed) {
  @texts.padded().prefetch(repair.text)
  @texts.padded().prefetch(repair.text_end)
  @fixes.prefetch(repair.fixes)
  @fixes.prefetch(repair.fixes_end - 1)
}

pub fn Repairs.clear(edit self) {
  @texts.clear()
  @fixes.clear()
}

pub fn Repairs.add(edit self, rows: [Confusion], scanned: [u8], fixes: [Fix]) -> Listed {
  (text, first_fix) = (@texts.size, @fixes.size)
  @fixes.extend(fixes)
  var done: Size = 0
  for fix in fixes {
    @texts.add(scanned[done..fix.at])
    @texts.add(rows[fix.row].meant)
    done = fix.at + rows[fix.row].seen.size
  }

  @texts.add(scanned[done..])
  Listed { text, text_end: @texts.size, fixes: first_fix, fixes_end: @fixes.size }
}

// Removes a repair, and all that were added after it.
pub fn Repairs.remove_from(edit self, repair: Listed) {
  @texts.truncate(repair.text)
  @fixes.truncate(repair.fixes)
}
