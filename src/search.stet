// One search for an order's plan, from one shelf and with one budget.
part of planner

// Every split of this many games is weighed, even if the budget runs out on the way.
const max_games_split_in_full = 10

// A first plan, for games that are largest first.
fn draft(games: [Game], shelf: Shelf, steps: Int, edit packer: Packer) -> List<Parcel>? {
  proved require games.size <= max_order_size
  claim if result is some(parcels) {
    rules.sends_from(shelf, parcels, games, packer.cartons, packer.method)
  }

  claim if rules.is_easy(games, packer.cartons, packer.method.rates, shelf) { result is not none }

  packer.effort = :brief
  full = if games.size <= max_games_split_in_full {
    full_split.cheapest(games, shelf, edit packer, :hurry)
  } else {
    none
  }

  if full is some(parcels) and (games.is_empty() or not packer.budget.is_spent()) { return parcels }

  // A full split that ended in a hurry can miss a group that fits, and the rough one may find it.
  (packer.budget, packer.effort) = (Budget { steps }, :usual)
  rough = rough_split.cheap(games, shelf, edit packer)
  packer.budget.add(steps)  // It may have spent everything, and has yet to be refined.
  cheaper(rough, full)
}

// For when no draft was found, because the games only just fit in the cartons that are left.
fn tight_draft(games: [Game], shelf: Shelf, edit packer: Packer) -> List<Parcel>? {
  proved require games.size <= max_order_size
  claim if result is some(parcels) {
    rules.sends_from(shelf, parcels, games, packer.cartons, packer.method)
  }

  for effort in Effort.all {
    packer.effort = effort
    if full_split.cheapest(games, shelf, edit packer, :give_up) is some(parcels) { return parcels }
  }

  none
}

// A split chooses cartons before it knows just what goes in them, and often in a hurry. So each
// parcel is then tried in the better cartons, with a budget of its own.
fn rebox_each(parcels: [Parcel], shelf: Shelf, steps: Int, edit packer: Packer) -> List<Parcel> {
  proved require rules.game_count(parcels) <= max_order_size
  proved require rules.are_ready(parcels, packer.cartons, packer.method)
  proved require rules.is_supplied(parcels, shelf)
  claim rules.are_ready(result, packer.cartons, packer.method) and rules.is_supplied(result, shelf)
  claim rules.game_count(result) == rules.game_count(parcels)
  claim every game: Game {
    rules.times_packed(game, result) == rules.times_packed(game, parcels)
  }

  packer.effort = :usual
  var reboxed = List<Parcel>()
  for at, parcel in parcels {
    invariant rules.are_ready(reboxed, packer.cartons, packer.method)
    invariant rules.is_supplied(reboxed + parcels[at..], shelf)
    invariant rules.game_count(reboxed) == rules.game_count(parcels[..at])
    invariant every game: Game {
      rules.times_packed(game, reboxed) == rules.times_packed(game, parcels[..at])
    }

    packer.budget = Budget { steps }
    reboxed.push(packer.rebox(parcel, shelf.without(reboxed).without(parcels[at..])))
  }

  reboxed
}

// Drafts a plan, refines it while the budget lasts, and then reboxes its parcels.
fn search(cartons: [Carton], order: Order, shelf: Shelf, steps: Int) -> List<Parcel>? {
  proved require order.games.size <= max_order_size
  claim if result is some(parcels) {
    rules.sends_from(shelf, parcels, order.games, cartons, order.method)
  }

  claim if rules.is_easy(order.games, cartons, order.method.rates, shelf) { result is not none }

  games = largest_first(order.games)
  is_tried_in_full = games.size <= max_games_tried_in_full
  var packer =
    Packer.new(cartons, order.method, if is_tried_in_full { unlimited_steps } else { steps })
  first = try (draft(games, shelf, steps, edit packer) else tight_draft(games, shelf, edit packer))
  best = if is_tried_in_full { first } else { refine.improved(first, games, shelf, edit packer) }
  rebox_each(best, shelf, steps, edit packer)
}
