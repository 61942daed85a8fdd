// A packed carton, and what it costs to send.

import ./geometry { Block }
import ./rules
import ./shop { Carton, Game, Method, Rate, max_order_size }

// The block is measured from the carton's inside corner, so the padding counts.
pub data Placement { game: Game, block: Block }

// `placements` is in the order that the packer follows.
pub data Parcel { carton: Carton, rate: Rate, placements: List<Placement> }

pub fn Parcel.games(self) -> List<Game> { @placements.map(each => each.game) }

pub fn Parcel.grams(self) -> Int { @carton.grams + @placements.sum(each => each.game.grams) }

pub fn Parcel.volume(self) -> Int { @placements.sum(each => each.game.size.volume()) }

pub fn Parcel.cents(self) -> Int { @carton.cents + @rate.cents }

pub fn carton_codes(parcels: [Parcel]) -> List<Text> {
  parcels.map(parcel => Text(parcel.carton.code))
}

// The cheapest way to send this carton with games in it that weigh `contents_grams`. Returns none
// if that's too heavy for the carton, or if no rate takes the parcel.
pub fn cheapest_rate(method: Method, carton: Carton, contents_grams: Size) -> Rate? {
  claim (result is none)
    == every rate in method.rates { not rules.takes(rate, carton, contents_grams) }
  claim if result is some(chosen) { rules.is_cheapest(chosen, method, carton, contents_grams) }

  grams = carton.grams + contents_grams
  if grams > carton.max_grams { return none }

  // Parcels stay upright, even in a locker, or their flat games would end up standing.
  method.rates
    .filter(rate => grams <= rate.max_grams and carton.outside.fits_upright_in(rate.max_size))
    .min_by(rate => rate.cents)
}

// What plans are compared by. Of two that cost the same, the one with fewer parcels is better.
pub data Cost { cents: Int, parcels: Int }

pub Cost is Ordered

pub fn Cost.plus_parcel(self, cents: Int) -> Cost {
  Cost { cents: @cents + cents, parcels: @parcels + 1 }
}

pub fn cost_of(parcels: [Parcel]) -> Cost {
  proved require parcels.size <= max_order_size
  claim result.cents == rules.price(parcels) and result.parcels == parcels.size

  Cost { cents: parcels.sum(parcel => parcel.cents()), parcels: parcels.size }
}
