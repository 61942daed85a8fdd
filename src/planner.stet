// Chooses the parcels for an order.

part needy, proofs/planner

import ./arrange { max_games_tried_in_full }
import ./full_split
import ./inspection
import ./layout { Budget, unlimited_steps }
import ./packer { Effort, Packer, largest_first }
import ./parcel { Parcel, cheapest_rate, cost_of }
import ./refine
import ./rough_split { cartons_for }
import ./rules
import ./shelf { Shelf, cartons_used }
import ./shop { Carton, Game, Method, Order, max_order_size }

// About half a second of searching.
const usual_steps = 150_000_000

// Every split of this many games is weighed, even if the budget runs out on the way.
const max_games_split_in_full = 10

// No stocked carton can take this game by the order's method, even on its own.
pub data NoCarton { game: Game }

// The order's usual plan needs more of this carton than are left, and no other plan was found.
pub data OutOfCartons { carton: Carton }

fn can_send(game: Game, cartons: [Carton], method: Method) -> Bool {
  claim result == rules.can_go_alone(game, cartons, method.rates)

  cartons.any(
    carton => game.fits_in(carton.room()) and cheapest_rate(method, carton, game.grams) is not none
  )
}

// A split chooses cartons before it knows just what goes in them, and often in a hurry. So each
// parcel is then tried in the better cartons, with a budget of its own.
fn rebox_each(parcels: [Parcel], shelf: Shelf, steps: Int, edit packer: Packer) -> List<Parcel> {
  proved require rules.game_count(parcels) <= max_order_size
  proved require rules.are_ready(parcels, packer.cartons, packer.method)
  proved require rules.is_supplied(parcels, shelf)
  claim rules.are_ready(result, packer.cartons, packer.method) and rules.is_supplied(result, shelf)
  claim rules.game_count(result) == rules.game_count(parcels)
  claim every game: Game {
    rules.times_packed(game, result) == rules.times_packed(game, parcels)
  }

  packer.effort = :usual
  var reboxed = List<Parcel>()
  for at, parcel in parcels {
    invariant rules.are_ready(reboxed, packer.cartons, packer.method)
    invariant rules.is_supplied(reboxed + parcels[at..], shelf)
    invariant rules.game_count(reboxed) == rules.game_count(parcels[..at])
    invariant every game: Game {
      rules.times_packed(game, reboxed) == rules.times_packed(game, parcels[..at])
    }

    packer.budget = Budget { steps }
    reboxed.push(packer.rebox(parcel, shelf.without(reboxed).without(parcels[at..])))
  }

  reboxed
}

// Of two plans that cost the same, it's the first.
fn cheaper(take first: List<Parcel>?, take second: List<Parcel>?) -> List<Parcel>? {
  proved require if first is some(one) { one.size <= max_order_size }
  proved require if second is some(other) { other.size <= max_order_size }
  claim (result == first or result == second)
    and (result is none) == (first is none and second is none)

  if first is some(one) and second is some(other) and cost_of(other) < cost_of(one) { return other }
  first else second
}

// A first plan, for games that are largest first.
fn draft(games: [Game], shelf: Shelf, steps: Int, edit packer: Packer) -> List<Parcel>? {
  proved require games.size <= max_order_size
  claim if result is some(parcels) {
    rules.sends_from(shelf, parcels, games, packer.cartons, packer.method)
  }

  claim if rules.is_easy(games, packer.cartons, packer.method.rates, shelf) { result is not none }

  packer.effort = :brief
  full = if games.size <= max_games_split_in_full {
    full_split.cheapest(games, shelf, edit packer, :hurry)
  } else {
    none
  }

  if full is some(parcels) and (games.is_empty() or not packer.budget.is_spent()) { return parcels }

  // A full split that ended in a hurry can miss a group that fits, and the rough one may find it.
  (packer.budget, packer.effort) = (Budget { steps }, :usual)
  rough = rough_split.cheap(games, shelf, edit packer)
  packer.budget.add(steps)  // It may have spent everything, and has yet to be refined.
  cheaper(rough, full)
}

// For when no draft was found, because the games only just fit in the cartons that are left.
fn squeeze(games: [Game], shelf: Shelf, edit packer: Packer) -> List<Parcel>? {
  proved require games.size <= max_order_size
  claim if result is some(parcels) {
    rules.sends_from(shelf, parcels, games, packer.cartons, packer.method)
  }

  for effort in Effort.all {
    packer.effort = effort
    if full_split.cheapest(games, shelf, edit packer, :give_up) is some(parcels) { return parcels }
  }

  none
}

fn search(cartons: [Carton], order: Order, shelf: Shelf, steps: Int) -> List<Parcel>? {
  proved require order.games.size <= max_order_size
  claim if result is some(parcels) {
    rules.sends_from(shelf, parcels, order.games, cartons, order.method)
  }

  claim if rules.is_easy(order.games, cartons, order.method.rates, shelf) { result is not none }

  games = largest_first(order.games)
  is_tried_in_full = games.size <= max_games_tried_in_full
  var packer =
    Packer.new(cartons, order.method, if is_tried_in_full { unlimited_steps } else { steps })
  first = try (draft(games, shelf, steps, edit packer) else squeeze(games, shelf, edit packer))
  best = if is_tried_in_full { first } else { refine.improved(first, games, shelf, edit packer) }
  rebox_each(best, shelf, steps, edit packer)
}

// The order's usual plan, which ignores the counts. With fewer steps it may cost more, but it keeps
// the same rules.
pub fn plan(cartons: [Carton], order: Order, steps: Int = usual_steps) -> List<Parcel> {
  proved require order.games.size <= max_order_size
  claim if succeeds { rules.is_fit_to_send(cartons, order, result) }
  claim if succeeds { rules.sends(result, order.games, cartons, order.method) }
  claim succeeds == rules.can_each_go_alone(order.games, cartons, order.method.rates)
  claim if succeeds { search(cartons, order, Shelf {}, steps) == result }
  claim if fails NoCarton { game } {
    order.games.has(game) and not rules.can_go_alone(game, cartons, order.method.rates)
  }

  claim if fails {
    every other: List<Parcel> { not rules.is_good_plan(cartons, order, other) }
  }

  // This covers the inspection below, which stays for builds that skip the proofs. What's let off
  // is a stack overflow, and a count of steps that outgrows 64 bits.
  claim never panics except ["deep recursion", layout.too_many_steps]
  claim terminates

  for game in order.games {
    if not can_send(game, cartons, order.method) {
      prove every other: List<Parcel> { not rules.is_good_plan(cartons, order, other) } by {
        if rules.is_good_plan(cartons, order, other) {
          rules.good_plan_needs_each_to_go_alone(cartons, order, other, game)
        }
      }

      fail NoCarton { game }
    }
  }

  proof no_counts_is_easy(cartons, order)
  parcels = search(cartons, order, Shelf {}, steps) else panic("each game can go alone")
  if not inspection.passes(cartons, order, parcels) { panic("the plan breaks a packing rule") }
  parcels
}

// Does what a packer might: keeps as much of the usual plan as the shelf can supply, fullest
// parcels first, and plans the other games again. Returns none if nothing can be kept.
fn patch(
  cartons: [Carton],
  order: Order,
  usual: [Parcel],
  shelf: Shelf,
  steps: Int,
) -> List<Parcel>? {
  proved require order.games.size <= max_order_size
  proved require rules.sends(usual, order.games, cartons, order.method)
  claim if result is some(parcels) {
    rules.sends_from(shelf, parcels, order.games, cartons, order.method)
  }

  var kept = List<Parcel>(), loose = List<Game>()
  fullest_first = usual.sorted_by(parcel => -parcel.volume())
  for at, parcel in fullest_first {
    invariant rules.are_ready(kept, cartons, order.method) and rules.is_supplied(kept, shelf)
    invariant rules.game_count(kept) + loose.size == rules.game_count(fullest_first[..at])
    invariant every game: Game {
      rules.times_packed(game, kept) + rules.times_listed(game, loose)
        == rules.times_packed(game, fullest_first[..at])
    }

    if shelf.has(parcel.carton.code, cartons_used(parcel.carton.code, kept) + 1) {
      kept.push(parcel)
    } else {
      loose.append(parcel.games())
    }
  }

  if kept.is_empty() { return none }
  kept + try search(cartons, Order { ..order, games: loose }, shelf.without(kept), steps)
}

// Plans all of an order's games together: by the usual plan, a new search, or some of each.
fn together(
  cartons: [Carton],
  order: Order,
  usual: [Parcel],
  shelf: Shelf,
  steps: Int,
) -> List<Parcel>? {
  proved require order.games.size <= max_order_size
  proved require rules.sends(usual, order.games, cartons, order.method)
  claim if result is some(parcels) {
    rules.sends_from(shelf, parcels, order.games, cartons, order.method)
  }

  claim if rules.has_a_carton_each(order.games, cartons, order.method.rates, shelf) {
    result is not none
  }

  if shelf.supplies(usual) { return copy usual }
  scarce = shelf.scarce_for(order.games.size)
  cheaper(search(cartons, order, scarce, steps), patch(cartons, order, usual, scarce, steps / 4))
}

// The usual plan if the shelf can supply it, and otherwise the cheapest that's found within the
// counts. Of those, only the ones in `shelf.scarce_for(order.games.size)` make any difference.
pub fn plan_from_shelf(
  cartons: [Carton],
  order: Order,
  usual: [Parcel],
  shelf: Shelf,
  steps: Int = usual_steps,
) -> List<Parcel> {
  proved require order.games.size <= max_order_size
  proved require rules.sends(usual, order.games, cartons, order.method)
  claim if succeeds {
    rules.is_fit_to_send(cartons, order, result) and rules.is_supplied(result, shelf)
  }

  claim if succeeds { rules.sends(result, order.games, cartons, order.method) }
  claim if rules.is_supplied(usual, shelf) { succeeds and result == usual }
  claim if rules.has_a_carton_each(order.games, cartons, order.method.rates, shelf) { succeeds }

  // These two give the rest of rule 12, as `only_needy_games_cause_a_refusal` shows.
  claim if succeeds {
    together(cartons, order, usual, shelf, steps) is not none
      or apart(cartons, order, shelf, steps) is not none
  }

  spec own = Order { ..order, games: rules.needy_games(order, cartons, shelf) }
  claim if fails and own.games.size < order.games.size {
    plan_part(cartons, own, shelf, steps) is none and apart(cartons, own, shelf, steps) is none
  }

  claim if fails OutOfCartons { carton } { rules.is_first_short(carton, cartons, usual, shelf) }
  claim never panics except ["deep recursion", layout.too_many_steps]
  claim terminates

  short = cartons.first_where(
    carton => not shelf.has(carton.code, cartons_used(carton.code, usual))
  ) else return usual
  parcels = together(cartons, order, usual, shelf, steps)
    else apart(cartons, order, shelf, steps)
    else fail OutOfCartons { carton: short }
  prove rules.sends(parcels, order.games, cartons, order.method)
  prove rules.is_fit_to_send(cartons, order, parcels)
  if not inspection.passes(cartons, order, parcels) { panic("the plan breaks a packing rule") }
  parcels
}
