// Why two parts of an order make a plan for the whole, and why the second is never refused if its
// cartons are plentiful.
part of planner

spec fn is_divided(order: Order, one: Order, other: Order) -> Bool {
  one.method == order.method
    and other.method == order.method
    and one.games.size + other.games.size == order.games.size
    and every game: Game {
      rules.times_listed(game, one.games) + rules.times_listed(game, other.games)
        == rules.times_listed(game, order.games)
    }
}

proof fn parts_make_the_whole(
  cartons: [Carton],
  order: Order,
  needy: Order,
  others: Order,
  first: [Parcel],
  rest: [Parcel],
  shelf: Shelf,
  spare: Shelf,
) {
  require is_divided(order, needy, others)
  require rules.sends_from(shelf, first, needy.games, cartons, order.method)
  require rules.sends_from(spare, rest, others.games, cartons, order.method)
  require every code: Text {
    spare.counts.get(code)
      == shelf.counts.get(code).map(left => left - rules.cartons_used(code, first))
  }

  claim rules.sends_from(shelf, first + rest, order.games, cartons, order.method)
}

proof fn only_the_scarce_can_run_out(
  parcels: [Parcel],
  cartons: [Carton],
  order: Order,
  shelf: Shelf,
  scarce: Shelf,
) {
  require rules.sends_from(scarce, parcels, order.games, cartons, order.method)
  require every code: Text {
    scarce.counts.get(code) == shelf.counts.get(code)
      or rules.has_enough(shelf, code, order.games.size)
  }

  claim rules.is_supplied(parcels, shelf)
}

proof fn no_counts_is_easy(cartons: [Carton], order: Order) {
  require rules.can_each_go_alone(order.games, cartons, order.method.rates)
  claim rules.is_easy(order.games, cartons, order.method.rates, Shelf {})
}

// From rule 12: an order is accepted if its needy games would be, as an order of their own.
pub proof fn only_needy_games_cause_a_refusal(
  cartons: [Carton],
  order: Order,
  usual: [Parcel],
  own: Order,
  own_usual: [Parcel],
  shelf: Shelf,
  steps: Int,
) {
  require order.games.size <= max_order_size
  require own.method == order.method, own.games == rules.needy_games(order, cartons, shelf)
  require plan(cartons, order, steps) returns parcels and parcels == usual
  require plan(cartons, own, steps) returns own_parcels and own_parcels == own_usual
  claim if plan_from_shelf(cartons, own, own_usual, shelf, steps) returns _ {
    not (plan_from_shelf(cartons, order, usual, shelf, steps) fails OutOfCartons { .. })
  } by {
    if own.games.size < order.games.size {
      prove plan_as_own_order(cartons, own, shelf, steps) is not none
        or plan_in_two_parts(cartons, own, shelf, steps) is not none
    }
  }
}
