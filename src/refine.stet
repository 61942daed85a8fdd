// Spends what's left of an order's budget on making its plan cheaper.
//
// Most groups of games either fit at once or don't fit at all, and a search can't tell the few that
// only just fit from those that don't. So every group that would save money gets a brief search
// before any gets a longer one.

import ./full_split
import ./packer { Effort, Packer }
import ./parcel { Parcel, cost_of }
import ./rules
import ./shop { Game, max_order_size }

// The games have to be largest first.
pub fn improved(draft: [Parcel], games: [Game], edit packer: Packer) -> List<Parcel> {
  proved require games.size <= max_order_size
  proved require rules.sends(draft, games, packer.cartons, packer.method)
  claim rules.sends(result, games, packer.cartons, packer.method)

  var parcels = copy draft
  for effort in Effort.all {
    invariant rules.sends(parcels, games, packer.cartons, packer.method)

    if packer.budget.is_spent() { break }
    packer.effort = effort
    if full_split.cheapest(games, edit packer, cost_of(parcels)) is some(better) {
      parcels = better
    }
  }

  parcels
}
