// Chooses the parcels for an order.

import ./full_split
import ./inspection
import ./packer { Packer, largest_first }
import ./parcel { Parcel }
import ./shop { Carton, Game, Order }

// About half a second of searching.
const steps_per_order = 150_000_000

// No stocked carton can take this game by the order's method, even on its own.
pub data NoCarton { game: Game }

pub fn plan(cartons: [Carton], order: Order) -> List<Parcel> {
  var packer = Packer.new(cartons, order.method, steps_per_order)
  games = largest_first(order.games)
  apart = games.map(game => packer.pack([game]) else fail NoCarton { game })
  parcels: List<Parcel> = full_split.cheapest(games, edit packer)
    else if packer.pack(games) is some(together) { [together] } else { apart }

  if not inspection.passes(cartons, order, parcels) { panic("the plan breaks a packing rule") }
  parcels
}
