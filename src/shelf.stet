// How many of each carton are left.

import ./parcel { Parcel }
import ./rules
import ./shop { Carton }

// The counts are by carton code. A carton that has none is unlimited.
pub data Shelf { counts: Map<Text, Size> = Map() }

pub fn Shelf.has(self, code: Str, wanted: Int = 1) -> Bool {
  claim result == rules.has_enough(self, code, wanted)

  @counts.get(code) is not some(left) or wanted <= left
}

pub fn cartons_used(code: Str, parcels: [Parcel]) -> Size {
  claim result == rules.cartons_used(code, parcels)

  parcels.count(parcel => parcel.carton.code == code)
}

pub fn Shelf.supplies(self, parcels: [Parcel]) -> Bool {
  claim result == rules.is_supplied(parcels, self)

  @counts.all((code, left) => cartons_used(code, parcels) <= left)
}

// What's left once these parcels are packed.
pub fn Shelf.without(self, parcels: [Parcel]) -> Shelf {
  proved require rules.is_supplied(parcels, self)
  claim every code: Text {
    result.counts.get(code)
      == @counts.get(code).map(left => left - rules.cartons_used(code, parcels))
  }

  var counts = copy @counts
  for code, edit left in counts { left -= cartons_used(code, parcels) }
  Shelf { counts }
}

// Puts back one carton for each of these codes. One that's uncounted stays so.
pub fn Shelf.put_back(edit self, codes: [Text]) {
  require every code, left in @counts { left + codes.count(each => each == code) <= 1 << 56 }
  claim never panics
  claim every code: Text {
    @counts.get(code)
      == (old @counts).get(code).map(left => left + codes.count(each => each == code))
  }

  for code, edit left in @counts { left += codes.count(each => each == code) }
}

// Just the counts that could matter to an order of this many games.
pub fn Shelf.scarce_for(self, game_count: Size) -> Shelf {
  claim every code: Text {
    result.counts.get(code)
      == if @counts.get(code) is some(left) and left < game_count { some(left) } else { none }
  }

  var counts = copy @counts
  counts.retain((_, left) => left < game_count)
  Shelf { counts }
}

// The codes of the cartons that have run out, as one text.
pub fn Shelf.run_out(self) -> Text {
  @counts.filter_map((code, left) => if left == 0 { code } else { none }).join(" ")
}
