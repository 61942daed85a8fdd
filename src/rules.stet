// The rules of NOTES.md, as terms for claims. They use only the fields of a plan, and none of the
// code's helpers, so that a slip in a helper can't also change the rule that it's held to.

import ./geometry { Block, Extent }
import ./parcel { Parcel, Placement }
import ./shelf { Shelf }
import ./shop { Carton, Game, Method, Order, Rate }

// Rule 1

pub spec fn times_listed(game: Game, games: [Game]) -> Int { games.count(each => each == game) }

pub spec fn times_placed(game: Game, placements: [Placement]) -> Int {
  placements.count(each => each.game == game)
}

pub spec fn times_packed(game: Game, parcels: [Parcel]) -> Int {
  parcels.sum(parcel => times_placed(game, parcel.placements))
}

pub spec fn game_count(parcels: [Parcel]) -> Int { parcels.sum(parcel => parcel.placements.size) }

pub spec fn places_some_of(games: [Game], placements: [Placement]) -> Bool {
  placements.size <= games.size
    and every game: Game { times_placed(game, placements) <= times_listed(game, games) }
}

pub spec fn places_exactly(games: [Game], placements: [Placement]) -> Bool {
  placements.size == games.size
    and every game: Game { times_placed(game, placements) == times_listed(game, games) }
}

pub spec fn packs_exactly(order: Order, parcels: [Parcel]) -> Bool {
  every game: Game {
    times_packed(game, parcels) == times_listed(game, order.games)
  }
}

// Rule 2

pub spec fn is_padded(block: Block, carton: Carton) -> Bool {
  (padding, inside) = (carton.padding, carton.inside)
  padding <= block.x
    and block.x + block.size.length + padding <= inside.length
    and padding <= block.y
    and block.y + block.size.width + padding <= inside.width
    and padding <= block.z
    and block.z + block.size.height + padding <= inside.height
}

// Whether the block fills the cubic millimeter at this point.
pub spec fn fills(block: Block, x: Int, y: Int, z: Int) -> Bool {
  block.x <= x < block.x + block.size.length
    and block.y <= y < block.y + block.size.width
    and block.z <= z < block.z + block.size.height
}

pub spec fn has_no_overlap(placements: [Placement]) -> Bool {
  every i in 0..placements.size, j in 0..i, x: Int, y: Int, z: Int {
    not (fills(placements[i].block, x, y, z) and fills(placements[j].block, x, y, z))
  }
}

// Rule 3

pub spec fn common_length(from: Int, size: Int, other_from: Int, other_size: Int) -> Int {
  max(0, min(from + size, other_from + other_size) - max(from, other_from))
}

// Whether one is above the other, at any distance.
pub spec fn is_in_line(a: Block, b: Block) -> Bool {
  common_length(a.x, a.size.length, b.x, b.size.length) > 0
    and common_length(a.y, a.size.width, b.y, b.size.width) > 0
}

pub spec fn supports(lower: Block, upper: Block) -> Bool {
  is_in_line(lower, upper) and lower.z + lower.size.height == upper.z
}

// The games that press on `base`, directly or through others.
pub spec fn pile_on(base: Block, later: [Placement]) -> [Placement] {
  last = later.last() else return []
  pile = pile_on(base, later[..later.size - 1])
  if supports(base, last.block) or any other in pile { supports(other.block, last.block) } {
    pile + [last]
  } else {
    pile
  }
}

pub spec fn is_uncrushed(placements: [Placement], step: Int) -> Bool {
  require 0 <= step < placements.size

  pile = pile_on(placements[step].block, placements[step + 1..])
  pile.sum(each => each.game.grams) <= placements[step].game.max_load_grams
}

// What a crushed game's owner would ask of rule 3, without `pile_on`: pick out any games that each
// rest on this one or on another that's picked, and together they weigh no more than its limit.
pub proof fn no_heap_is_too_heavy(parcel: Parcel, step: Int, picked: Set<Placement>) {
  require is_safe(parcel), 0 <= step < parcel.placements.size
  require is_heap_on(parcel.placements[step].block, parcel.placements[step + 1..], picked)
  claim parcel.placements[step + 1..].filter(each => picked.has(each)).sum(each => each.game.grams)
    <= parcel.placements[step].game.max_load_grams

  pile_has_heap(parcel.placements[step].block, parcel.placements[step + 1..], picked)
}

pub spec fn is_heap_on(base: Block, later: [Placement], picked: Set<Placement>) -> Bool {
  every i in 0..later.size {
    if picked.has(later[i]) {
      supports(base, later[i].block) or any j in 0..i {
        picked.has(later[j]) and supports(later[j].block, later[i].block)
      }
    }
  }
}

proof fn pile_has_heap(base: Block, later: [Placement], picked: Set<Placement>) {
  require is_heap_on(base, later, picked)
  claim every each in later {
    if picked.has(each) { pile_on(base, later).has(each) }
  }

  claim later.filter(each => picked.has(each)).sum(each => each.game.grams)
    <= pile_on(base, later).sum(each => each.game.grams)

  if later.size > 0 { pile_has_heap(base, later[..later.size - 1], picked) }
}

// Rule 4

pub spec fn has_supports_first(placements: [Placement]) -> Bool {
  every i in 0..placements.size, j in 0..placements.size {
    if supports(placements[j].block, placements[i].block) { j < i }
  }
}

// Nothing that's already in the carton is above the game's place.
pub spec fn can_be_lowered(block: Block, earlier: [Placement]) -> Bool {
  every other in earlier {
    if is_in_line(other.block, block) { other.block.z + other.block.size.height <= block.z }
  }
}

pub spec fn contact_area(lower: Block, upper: Block) -> Int {
  if not supports(lower, upper) { return 0 }
  common_length(lower.x, lower.size.length, upper.x, upper.size.length)
    * common_length(lower.y, lower.size.width, upper.y, upper.size.width)
}

pub spec fn is_steady(block: Block, earlier: [Placement], carton: Carton) -> Bool {
  block.z == carton.padding
    or 4 * earlier.sum(other => contact_area(other.block, block))
      >= 3 * block.size.length * block.size.width
}

// Rule 5

pub spec fn has_base(size: Extent, a: Int, b: Int) -> Bool {
  (size.length == a and size.width == b) or (size.length == b and size.width == a)
}

// The size is the game's own, and it's flat if it has to be.
pub spec fn is_allowed_pose(game: Game, size: Extent) -> Bool {
  Extent { length, width, height } = game.size
  is_flat = size.height == height and has_base(size, length, width)
  is_standing = (size.height == width and has_base(size, length, height))
    or (size.height == length and has_base(size, width, height))
  is_flat or (is_standing and not game.must_lie_flat)
}

// Rule 6

pub spec fn takes(rate: Rate, carton: Carton, contents_grams: Int) -> Bool {
  (box, space) = (carton.outside, rate.max_size)
  carton.grams + contents_grams <= carton.max_grams
    and carton.grams + contents_grams <= rate.max_grams
    and box.height <= space.height
    and max(box.length, box.width) <= max(space.length, space.width)
    and min(box.length, box.width) <= min(space.length, space.width)
}

pub spec fn is_accepted(parcel: Parcel, cartons: [Carton], method: Method) -> Bool {
  cartons.has(parcel.carton)
    and method.rates.has(parcel.rate)
    and takes(parcel.rate, parcel.carton, parcel.placements.sum(each => each.game.grams))
}

// Rule 8

pub spec fn is_cheapest(chosen: Rate, method: Method, carton: Carton, contents_grams: Int) -> Bool {
  method.rates.has(chosen)
    and takes(chosen, carton, contents_grams)
    and every rate in method.rates {
      if takes(rate, carton, contents_grams) { chosen.cents <= rate.cents }
    }
}

pub spec fn is_thrifty(parcel: Parcel, method: Method) -> Bool {
  not parcel.placements.is_empty()
    and is_cheapest(
      parcel.rate,
      method,
      parcel.carton,
      parcel.placements.sum(each => each.game.grams),
    )
}

pub spec fn price(parcels: [Parcel]) -> Int {
  parcels.sum(parcel => parcel.carton.cents + parcel.rate.cents)
}

// All together

pub spec fn is_safe_step(placements: [Placement], carton: Carton, step: Int) -> Bool {
  require 0 <= step < placements.size

  Placement { game, block } = placements[step]
  is_padded(block, carton)
    and is_uncrushed(placements, step)
    and can_be_lowered(block, placements[..step])
    and is_steady(block, placements[..step], carton)
    and is_allowed_pose(game, block.size)
}

pub spec fn is_safe_packing(placements: [Placement], carton: Carton) -> Bool {
  has_no_overlap(placements)
    and has_supports_first(placements)
    and every step in 0..placements.size { is_safe_step(placements, carton, step) }
}

pub spec fn is_safe(parcel: Parcel) -> Bool { is_safe_packing(parcel.placements, parcel.carton) }

pub spec fn is_good_plan(cartons: [Carton], order: Order, parcels: [Parcel]) -> Bool {
  packs_exactly(order, parcels) and every parcel in parcels {
    is_safe(parcel) and is_accepted(parcel, cartons, order.method)
  }
}

// All that's asked of one parcel, whichever games it has.
pub spec fn is_ready(parcel: Parcel, cartons: [Carton], method: Method) -> Bool {
  opaque

  claim if result { not parcel.placements.is_empty() }

  is_safe(parcel) and is_accepted(parcel, cartons, method) and is_thrifty(parcel, method)
}

pub spec fn are_ready(parcels: [Parcel], cartons: [Carton], method: Method) -> Bool {
  every parcel in parcels { is_ready(parcel, cartons, method) }
}

// These parcels are ready to send, and hold just these games.
pub spec fn sends(parcels: [Parcel], games: [Game], cartons: [Carton], method: Method) -> Bool {
  are_ready(parcels, cartons, method)
    and game_count(parcels) == games.size
    and every game: Game { times_packed(game, parcels) == times_listed(game, games) }
}

// Rule 7 counts any good plan as a way to send an order, but only one like this is given out.
pub spec fn is_fit_to_send(cartons: [Carton], order: Order, parcels: [Parcel]) -> Bool {
  is_good_plan(cartons, order, parcels)
    and every parcel in parcels { is_thrifty(parcel, order.method) }
}

// Rule 7

pub spec fn has_room_for(carton: Carton, game: Game) -> Bool {
  (inside, both_sides) = (carton.inside, 2 * carton.padding)
  any size: Extent {
    is_allowed_pose(game, size)
      and size.length + both_sides <= inside.length
      and size.width + both_sides <= inside.width
      and size.height + both_sides <= inside.height
  }
}

pub spec fn can_go_alone(game: Game, cartons: [Carton], rates: [Rate]) -> Bool {
  any carton in cartons, rate in rates {
    has_room_for(carton, game) and takes(rate, carton, game.grams)
  }
}

pub spec fn can_each_go_alone(games: [Game], cartons: [Carton], rates: [Rate]) -> Bool {
  every game in games { can_go_alone(game, cartons, rates) }
}

// Company never helps a game to be sent, so one that can't go alone dooms the whole order.
pub proof fn good_plan_needs_each_to_go_alone(
  cartons: [Carton],
  order: Order,
  parcels: [Parcel],
  game: Game,
) {
  require is_good_plan(cartons, order, parcels), order.games.has(game)
  claim can_go_alone(game, cartons, order.method.rates)

  prove every parcel in parcels, step in 0..parcel.placements.size {
    can_go_alone(parcel.placements[step].game, cartons, order.method.rates)
  }
}

// Rule 11

pub spec fn cartons_used(code: Str, parcels: [Parcel]) -> Int {
  parcels.count(parcel => parcel.carton.code == code)
}

pub spec fn has_enough(shelf: Shelf, code: Str, wanted: Int) -> Bool {
  if shelf.counts.get(code) is some(left) { wanted <= left }
}

pub spec fn is_supplied(parcels: [Parcel], shelf: Shelf) -> Bool {
  every code: Text { has_enough(shelf, code, cartons_used(code, parcels)) }
}

pub spec fn sends_from(
  shelf: Shelf,
  parcels: [Parcel],
  games: [Game],
  cartons: [Carton],
  method: Method,
) -> Bool {
  sends(parcels, games, cartons, method) and is_supplied(parcels, shelf)
}

pub spec fn is_short(carton: Carton, parcels: [Parcel], shelf: Shelf) -> Bool {
  not has_enough(shelf, carton.code, cartons_used(carton.code, parcels))
}

pub spec fn is_first_short(
  carton: Carton,
  cartons: [Carton],
  parcels: [Parcel],
  shelf: Shelf,
) -> Bool {
  is_short(carton, parcels, shelf) and any at in 0..cartons.size {
    cartons[at] == carton
      and every earlier in cartons[..at] { not is_short(earlier, parcels, shelf) }
  }
}

// Rule 12

pub spec fn can_go_in(game: Game, carton: Carton, rates: [Rate]) -> Bool {
  has_room_for(carton, game) and any rate in rates { takes(rate, carton, game.grams) }
}

// Each of the games is paired with a carton that could send it, and the shelf has all of those.
pub spec fn is_carton_each(
  pairs: [(Game, Carton)],
  games: [Game],
  cartons: [Carton],
  rates: [Rate],
  shelf: Shelf,
) -> Bool {
  (every game: Game {
    times_listed(game, pairs.map(pair => pair.0)) == times_listed(game, games)
  })
    and (every pair in pairs { cartons.has(pair.1) and can_go_in(pair.0, pair.1, rates) })
    and every code: Text {
      has_enough(shelf, code, pairs.count(pair => pair.1.code == code))
    }
}

pub spec fn has_a_carton_each(
  games: [Game],
  cartons: [Carton],
  rates: [Rate],
  shelf: Shelf,
) -> Bool {
  any pairs: List<(Game, Carton)> { is_carton_each(pairs, games, cartons, rates, shelf) }
}

// What the search has to find a plan for, however small its budget.
pub spec fn is_easy(games: [Game], cartons: [Carton], rates: [Rate], shelf: Shelf) -> Bool {
  has_a_carton_each(games, cartons, rates, shelf) or every game in games {
    any carton in cartons {
      not shelf.counts.has(carton.code) and can_go_in(game, carton, rates)
    }
  }
}

// No plentiful carton can send this game of the order.
pub spec fn is_needy(game: Game, order: Order, cartons: [Carton], shelf: Shelf) -> Bool {
  not any carton in cartons {
    has_enough(shelf, carton.code, order.games.size) and can_go_in(game, carton, order.method.rates)
  }
}

pub spec fn needy_games(order: Order, cartons: [Carton], shelf: Shelf) -> [Game] {
  order.games.filter(game => is_needy(game, order, cartons, shelf))
}
