// Chooses the parcels for an order.
//
// `plan` gives its usual plan, by one `search` that ignores the counts. `plan_from_shelf` then goes
// down this list until it has a plan that the shelf can supply:
// 1. `plan_whole` takes the usual plan if it can. Otherwise it takes the cheaper of a new `search`
//    within the counts, and `keep_some_of_usual`.
// 2. `plan_in_two_parts` begins with the games that no plentiful carton can send. They get step 1
//    by `plan_as_own_order`, and failing that this step again. The others get a `search` of what's
//    left. If no game has a plentiful carton, `plan_by_choice_of_cartons` picks the parts instead.
// 3. The order is refused.
//
// Each `search` starts from a `draft`, or from a `tight_draft` if that finds none. Its budget is
// counted in steps, so a change to any budget or charge can change which plan an order gets.

part search, needy, proofs/planner

import ./arrange { max_games_tried_in_full }
import ./budget { Budget, unlimited_steps }
import ./full_split
import ./inspection
import ./packer { Effort, Packer, largest_first }
import ./parcel { Parcel, cheapest_rate, cost_of }
import ./refine
import ./rough_split { cartons_for }
import ./rules
import ./shelf { Shelf, cartons_used }
import ./shop { Carton, Game, Method, Order, max_order_size }

// About half a second of searching.
const usual_steps = 150_000_000

// `keep_some_of_usual` runs after a whole search, while the bench is still waiting, and only has
// some of the games to plan. So its budget is a search's divided by this.
const leftovers_budget_divisor = 4

// No stocked carton can take this game by the order's method, even on its own.
pub data NoCarton { game: Game }

// The order's usual plan needs more of this carton than are left, and no other plan was found.
pub data OutOfCartons { carton: Carton }

fn can_send(game: Game, cartons: [Carton], method: Method) -> Bool {
  claim result == rules.can_go_alone(game, cartons, method.rates)

  cartons.any(
    carton => game.fits_in(carton.room()) and cheapest_rate(method, carton, game.grams) is not none
  )
}

// Of two plans that cost the same, it's the first.
fn cheaper(take first: List<Parcel>?, take second: List<Parcel>?) -> List<Parcel>? {
  proved require if first is some(one) { one.size <= max_order_size }
  proved require if second is some(other) { other.size <= max_order_size }
  claim (result == first or result == second)
    and (result is none) == (first is none and second is none)

  if first is some(one) and second is some(other) and cost_of(other) < cost_of(one) { return other }
  first else second
}

// The order's usual plan, which ignores the counts. With fewer steps it may cost more, but it keeps
// the same rules.
pub fn plan(cartons: [Carton], order: Order, steps: Int = usual_steps) -> List<Parcel> {
  proved require order.games.size <= max_order_size
  claim if succeeds { rules.is_fit_to_send(cartons, order, result) }
  claim if succeeds { rules.sends(result, order.games, cartons, order.method) }
  claim succeeds == rules.can_each_go_alone(order.games, cartons, order.method.rates)
  claim if succeeds { search(cartons, order, Shelf {}, steps) == result }
  claim if fails NoCarton { game } {
    order.games.has(game) and not rules.can_go_alone(game, cartons, order.method.rates)
  }

  claim if fails {
    every other: List<Parcel> { not rules.is_good_plan(cartons, order, other) }
  }

  // This covers the inspection below, which stays for builds that skip the proofs. What's let off
  // is a stack overflow, and a count of steps that outgrows 64 bits.
  claim never panics except ["deep recursion", budget.too_many_steps]
  claim terminates

  for game in order.games {
    if not can_send(game, cartons, order.method) {
      prove every other: List<Parcel> { not rules.is_good_plan(cartons, order, other) } by {
        if rules.is_good_plan(cartons, order, other) {
          rules.good_plan_needs_each_to_go_alone(cartons, order, other, game)
        }
      }

      fail NoCarton { game }
    }
  }

  proof no_counts_is_easy(cartons, order)
  parcels = search(cartons, order, Shelf {}, steps) else panic("each game can go alone")
  if not inspection.passes(cartons, order, parcels) { panic("the plan breaks a packing rule") }
  parcels
}

// Does what a packer might: keeps as much of the usual plan as the shelf can supply, fullest
// parcels first, and plans the other games again. Returns none if nothing can be kept.
fn keep_some_of_usual(
  cartons: [Carton],
  order: Order,
  usual: [Parcel],
  shelf: Shelf,
  steps: Int,
) -> List<Parcel>? {
  proved require order.games.size <= max_order_size
  proved require rules.sends(usual, order.games, cartons, order.method)
  claim if result is some(parcels) {
    rules.sends_from(shelf, parcels, order.games, cartons, order.method)
  }

  var kept = List<Parcel>(), loose = List<Game>()
  fullest_first = usual.sorted_by(parcel => -parcel.volume())
  for at, parcel in fullest_first {
    invariant rules.are_ready(kept, cartons, order.method) and rules.is_supplied(kept, shelf)
    invariant rules.game_count(kept) + loose.size == rules.game_count(fullest_first[..at])
    invariant every game: Game {
      rules.times_packed(game, kept) + rules.times_listed(game, loose)
        == rules.times_packed(game, fullest_first[..at])
    }

    if shelf.has(parcel.carton.code, cartons_used(parcel.carton.code, kept) + 1) {
      kept.push(parcel)
    } else {
      loose.append(parcel.games())
    }
  }

  if kept.is_empty() { return none }
  kept + try search(cartons, Order { ..order, games: loose }, shelf.without(kept), steps)
}

// Plans all of an order's games together: by the usual plan, a new search, or some of each.
fn plan_whole(
  cartons: [Carton],
  order: Order,
  usual: [Parcel],
  shelf: Shelf,
  steps: Int,
) -> List<Parcel>? {
  proved require order.games.size <= max_order_size
  proved require rules.sends(usual, order.games, cartons, order.method)
  claim if result is some(parcels) {
    rules.sends_from(shelf, parcels, order.games, cartons, order.method)
  }

  claim if rules.has_a_carton_each(order.games, cartons, order.method.rates, shelf) {
    result is not none
  }

  if shelf.supplies(usual) { return copy usual }
  scarce = shelf.scarce_for(order.games.size)
  fresh = search(cartons, order, scarce, steps)
  mended = keep_some_of_usual(cartons, order, usual, scarce, steps / leftovers_budget_divisor)
  cheaper(fresh, mended)
}

// The usual plan if the shelf can supply it, and otherwise the cheapest that's found within the
// counts. Of those, only the ones in `shelf.scarce_for(order.games.size)` make any difference.
pub fn plan_from_shelf(
  cartons: [Carton],
  order: Order,
  usual: [Parcel],
  shelf: Shelf,
  steps: Int = usual_steps,
) -> List<Parcel> {
  proved require order.games.size <= max_order_size
  proved require rules.sends(usual, order.games, cartons, order.method)
  claim if succeeds {
    rules.is_fit_to_send(cartons, order, result) and rules.is_supplied(result, shelf)
  }

  claim if succeeds { rules.sends(result, order.games, cartons, order.method) }
  claim if rules.is_supplied(usual, shelf) { succeeds and result == usual }
  claim if rules.has_a_carton_each(order.games, cartons, order.method.rates, shelf) { succeeds }

  // These two give the rest of rule 12, as `only_needy_games_cause_a_refusal` shows.
  claim if succeeds {
    plan_whole(cartons, order, usual, shelf, steps) is not none
      or plan_in_two_parts(cartons, order, shelf, steps) is not none
  }

  spec own = Order { ..order, games: rules.needy_games(order, cartons, shelf) }
  claim if fails and own.games.size < order.games.size {
    plan_as_own_order(cartons, own, shelf, steps) is none
      and plan_in_two_parts(cartons, own, shelf, steps) is none
  }

  claim if fails OutOfCartons { carton } { rules.is_first_short(carton, cartons, usual, shelf) }
  claim never panics except ["deep recursion", budget.too_many_steps]
  claim terminates

  short = cartons.first_where(
    carton => not shelf.has(carton.code, cartons_used(carton.code, usual))
  ) else return usual
  parcels = plan_whole(cartons, order, usual, shelf, steps)
    else plan_in_two_parts(cartons, order, shelf, steps)
    else fail OutOfCartons { carton: short }
  prove rules.sends(parcels, order.games, cartons, order.method)
  prove rules.is_fit_to_send(cartons, order, parcels)
  if not inspection.passes(cartons, order, parcels) { panic("the plan breaks a packing rule") }
  parcels
}
