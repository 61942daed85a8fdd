// Checks a finished plan against the rules in NOTES.md, knowing nothing of how it was found.

import ./geometry { Block }
import ./parcel { Parcel, Placement }
import ./rules
import ./shop { Carton, Game, Method, Order, Rate, max_order_size }

fn is_inside_padding(block: Block, carton: Carton) -> Bool {
  carton.padding <= min(block.x, min(block.y, block.z))
    and block.right() <= carton.inside.length - carton.padding
    and block.back() <= carton.inside.width - carton.padding
    and block.top() <= carton.inside.height - carton.padding
}

// Whether the block can be lowered straight down to its place. That rules out an overlap too.
fn has_clear_way(block: Block, earlier: [Placement]) -> Bool {
  claim result == rules.can_be_lowered(block, earlier)

  earlier.all(other => block.shared_area(other.block) == 0 or other.block.top() <= block.z)
}

fn is_held_up(block: Block, earlier: [Placement], carton: Carton) -> Bool {
  proved require earlier.size <= max_order_size
  claim result == rules.is_steady(block, earlier, carton)

  block.z == carton.padding or block.is_steady_on(earlier.sum(other => block.area_on(other.block)))
}

// The whole weight of each game that rests on `base`, directly or through others.
fn load_on(base: Block, later: [Placement]) -> Int {
  proved require later.size <= max_order_size
  claim result == rules.pile_on(base, later).sum(each => each.game.grams)

  var pile = List<Placement>()
  for at, placement in later {
    invariant pile == rules.pile_on(base, later[..at]) and pile.size <= at

    block = placement.block
    if block.rests_on(base) or pile.any(other => block.rests_on(other.block)) {
      pile.push(placement)
    }
  }

  pile.sum(each => each.game.grams)
}

fn is_well_placed(parcel: Parcel, step: Size) -> Bool {
  proved require parcel.placements.size <= max_order_size
  require step < parcel.placements.size
  claim result == rules.is_safe_step(parcel.placements, parcel.carton, step)

  Placement { game, block } = parcel.placements[step]
  earlier = parcel.placements[..step]
  game.orientations().has(block.size)
    and is_inside_padding(block, parcel.carton)
    and has_clear_way(block, earlier)
    and is_held_up(block, earlier, parcel.carton)
    and load_on(block, parcel.placements[step + 1..]) <= game.max_load_grams
}

fn is_well_packed(parcel: Parcel) -> Bool {
  proved require parcel.placements.size <= max_order_size
  claim result == rules.is_safe(parcel)

  for step in 0..parcel.placements.size {
    if not is_well_placed(parcel, step) { return false }
  }

  true
}

fn can_go_by(parcel: Parcel, rate: Rate) -> Bool {
  proved require parcel.placements.size <= max_order_size
  claim result == rules.takes(rate, parcel.carton, parcel.placements.sum(each => each.game.grams))

  parcel.grams() <= min(parcel.carton.max_grams, rate.max_grams)
    and parcel.carton.outside.fits_upright_in(rate.max_size)
}

fn is_sendable(parcel: Parcel, cartons: [Carton], method: Method) -> Bool {
  proved require parcel.placements.size <= max_order_size
  claim result == (rules.is_accepted(parcel, cartons, method) and rules.is_thrifty(parcel, method))

  not parcel.placements.is_empty()
    and cartons.has(parcel.carton)
    and method.rates.has(parcel.rate)
    and can_go_by(parcel, parcel.rate)
    and not method.rates.any(rate => rate.cents < parcel.rate.cents and can_go_by(parcel, rate))
}

fn has_same_count(game: Game, order: Order, parcels: [Parcel]) -> Bool {
  proved require rules.game_count(parcels) <= max_order_size

  packed = parcels.sum(parcel => parcel.placements.count(each => each.game == game))
  packed == order.games.count(each => each == game)
}

fn is_complete(order: Order, parcels: [Parcel]) -> Bool {
  proved require rules.game_count(parcels) <= max_order_size
  claim result == rules.packs_exactly(order, parcels)

  order.games.all(game => has_same_count(game, order, parcels))
    and parcels.all(parcel => parcel.placements.all(each => order.games.has(each.game)))
}

pub fn passes(cartons: [Carton], order: Order, parcels: [Parcel]) -> Bool {
  proved require rules.game_count(parcels) <= max_order_size
  claim result == rules.is_fit_to_send(cartons, order, parcels)

  is_complete(order, parcels)
    and parcels.all(parcel => is_well_packed(parcel) and is_sendable(parcel, cartons, order.method))
}
