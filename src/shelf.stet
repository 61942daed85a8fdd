// How many of each carton are left.

import ./parcel { Parcel }
import ./rules
import ./shop { Carton }

// The counts are by carton code. A carton that has none is unlimited.
pub data Shelf { counts: Map<Text, Size> = Map() }

pub fn Shelf.has(self, code: Str, wanted: Int = 1) -> Bool {
  claim result == rules.has_enough(self, code, wanted)

  @counts.get(code) is not some(left) or wanted <= left
}

pub fn cartons_used(code: Str, parcels: [Parcel]) -> Size {
  claim result == rules.cartons_used(code, parcels)

  parcels.count(parcel => parcel.carton.code == code)
}

pub fn Shelf.supplies(self, parcels: [Parcel]) -> Bool {
  claim result == rules.is_supplied(parcels, self)

  @counts.all((code, left) => cartons_used(code, parcels) <= left)
}
