// Why a contest still has just the readings within its slack, once it has another part.
part of contest

spec fn PageReading.extends(
  self,
  shorter: PageReading,
  part: Size,
  pick: Int,
  offer: Offer,
) -> Bool {
  @extra == shorter.extra + offer.extra and @sum == shorter.sum + offer.share and every each: Size {
    (@picks.get(each) else 0)
      == if each == part and pick != 0 { pick } else { Int(shorter.picks.get(each) else 0) }
  }
}

spec fn all_extend(
  longer: [PageReading],
  readings: [PageReading],
  part: Size,
  offers: [Offer],
  slack: Int,
) -> Bool {
  every each in longer {
    each.extra <= slack and any reading in readings {
      any pick, offer in offers { each.extends(reading, part, pick, offer) }
    }
  }
}

// Whether `longer` has the reading with each of the first `count` offers that there's room for.
spec fn has_extensions(
  longer: [PageReading],
  reading: PageReading,
  part: Size,
  offers: [Offer],
  count: Int,
  slack: Int,
) -> Bool {
  every pick, offer in offers {
    if pick < count and reading.extra + offer.extra <= slack {
      any each in longer { each.extends(reading, part, pick, offer) }
    }
  }
}

spec fn Way.followed_by(self, pick: Int, parts: [List<Offer>], offers: List<Offer>) -> Way {
  require @is_of(parts) and 0 <= pick < offers.size
  claim result.is_of(parts + [offers])
  claim result.extra(parts + [offers]) == @extra(parts) + offers[pick].extra
  claim result.sum(parts + [offers]) == @sum(parts) + offers[pick].share

  Way { picks: @picks + [pick] }
}

proof fn settling_keeps_all(
  readings: [PageReading],
  parts: [List<Offer>],
  settled: Int,
  slack: Int,
  offers: List<Offer>,
) {
  require offers.size == 1 and offers[0].extra == 0
  require are_real(readings, parts, settled, slack)
    and are_complete(readings, parts, settled, slack)
  claim are_real(readings, parts + [offers], settled + offers[0].share, slack)
  claim are_complete(readings, parts + [offers], settled + offers[0].share, slack)

  prove every reading in readings {
    every way: Way {
      if reading.stands_for(way, parts, settled) {
        reading.stands_for(
          way.followed_by(0, parts, offers),
          parts + [offers],
          settled + offers[0].share,
        )
      }
    }
  }
}

proof fn extending_keeps_all(
  readings: [PageReading],
  longer: [PageReading],
  parts: [List<Offer>],
  part: Size,
  settled: Int,
  slack: Int,
  cut: Int,
  offers: List<Offer>,
) {
  require cut <= slack and part == parts.size
  require are_real(readings, parts, settled, slack)
    and are_complete(readings, parts, settled, slack)
  require all_extend(longer, readings, part, offers, cut)
  require every reading in readings {
    has_extensions(longer, reading, part, offers, offers.size, cut)
  }

  claim are_real(longer, parts + [offers], settled, cut)
  claim are_complete(longer, parts + [offers], settled, cut)

  prove every each in longer {
    every reading in readings {
      every pick, offer in offers {
        every way: Way {
          if reading.stands_for(way, parts, settled) and each.extends(reading, part, pick, offer) {
            each.stands_for(way.followed_by(pick, parts, offers), parts + [offers], settled)
          }
        }
      }
    }
  }

  prove every way: Way {
    if way.is_of(parts + [offers]) and way.extra(parts + [offers]) <= cut {
      any each in longer { each.stands_for(way, parts + [offers], settled) }
    }
  }
}
