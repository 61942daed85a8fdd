// Chooses the parcels for an order.

import ./geometry { Block }
import ./inspection
import ./parcel { Parcel, Placement, cheapest_rate }
import ./shop { Carton, Game, Method, Order }

// No stocked carton can take this game by the order's method, even on its own.
pub data NoCarton { game: Game }

fn pack_alone(game: Game, carton: Carton, method: Method) -> Parcel? {
  rate = try cheapest_rate(method, carton, game.grams)
  size = try game.orientations().first_where(each => each.fits_in(carton.room()))
  block = Block { x: carton.padding, y: carton.padding, z: carton.padding, size }
  Parcel { carton, rate, placements: [Placement { game, block }] }
}

pub fn plan(cartons: [Carton], order: Order) -> List<Parcel> {
  parcels = order.games.map(game => {
    choices = cartons.filter_map(carton => pack_alone(game, carton, order.method))
    choices.min_by(each => each.cents()) else fail NoCarton { game }
  })

  if not inspection.passes(cartons, order, parcels) { panic("the plan breaks a packing rule") }
  parcels
}
