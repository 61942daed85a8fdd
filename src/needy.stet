// Plans an order in two parts, when its games can't be planned together.
//
// In a large order, games that could go elsewhere may fill the cartons that a few others need. So
// those needy games are planned first, and the others from the cartons that are left.
part of planner

// An order may be cut in several places before it's refused, so each gets a short search.
const max_steps_per_cut = usual_steps / 8

// Returns the games that pass the test, and the others.
fn divide(order: Order, passes: pure fn(Game) -> Bool) -> (Order, Order) {
  claim is_divided(order, result.0, result.1)
  claim result.0.games == order.games.filter(game => passes(game))
  claim every game in result.1.games { not passes(game) }

  var passed = List<Game>(), others = List<Game>()
  for at, game in order.games {
    invariant passed.size + others.size == at and every each: Game {
      rules.times_listed(each, passed) + rules.times_listed(each, others)
        == rules.times_listed(each, order.games[..at])
    }

    if passes(game) { passed.push(game) } else { others.push(game) }
  }

  (Order { ..order, games: passed }, Order { ..order, games: others })
}

// Returns the games that no plentiful carton can send, and the others.
fn divide_by_plenty(cartons: [Carton], order: Order, shelf: Shelf) -> (Order, Order) {
  claim is_divided(order, result.0, result.1)
  claim result.0 == Order { ..order, games: rules.needy_games(order, cartons, shelf) }
  claim every game in result.1.games { not rules.is_needy(game, order, cartons, shelf) }

  plentiful = cartons.filter(carton => shelf.has(carton.code, order.games.size))
  prove every game: Game {
    rules.is_needy(game, order, cartons, shelf)
      == not rules.can_go_alone(game, plentiful, order.method.rates)
  }

  divide(order, game => not can_send(game, plentiful, order.method))
}

// Works out the part's own usual plan, and then plans it whole from the shelf.
fn plan_as_own_order(cartons: [Carton], part: Order, shelf: Shelf, steps: Int) -> List<Parcel>? {
  proved require part.games.size <= max_order_size
  claim if result is some(parcels) {
    rules.sends_from(shelf, parcels, part.games, cartons, part.method)
  }

  plan_whole(cartons, part, try search(cartons, part, Shelf {}, steps), shelf, steps)
}

// With no plentiful carton to say which games are needy, it begins with those that have the fewest
// cartons to choose from, and adds the next fewest until the others can be sent too.
fn plan_by_choice_of_cartons(
  cartons: [Carton],
  order: Order,
  shelf: Shelf,
  steps: Int,
) -> List<Parcel>? {
  proved require order.games.size <= max_order_size
  claim if result is some(parcels) {
    rules.sends_from(shelf, parcels, order.games, cartons, order.method)
  }

  packer = Packer.new(cartons, order.method, steps)
  choices = Map.of(order.games, game => (game, cartons_for(game, order.games.size, shelf, packer)))
  for most in Set.of(choices.values()).keys().sorted() {
    (needy, others) = divide(order, game => choices.get(game) is some(count) and count <= most)
    if others.games.is_empty() { break }
    first = try plan_as_own_order(cartons, needy, shelf, steps)
    spare = shelf.without(first)
    rest = plan_as_own_order(cartons, others, spare, steps) else continue
    proof parts_make_the_whole(cartons, order, needy, others, first, rest, shelf, spare)
    return first + rest
  }

  none
}

// The games that no plentiful carton can send are planned just as an order of their own would be,
// with a whole budget, or the others could cause a refusal. For them, more cartons are plentiful.
// allow(deep-input): each level has fewer of at most 100 games.
fn plan_in_two_parts(cartons: [Carton], order: Order, shelf: Shelf, steps: Int) -> List<Parcel>? {
  proved require order.games.size <= max_order_size
  claim if result is some(parcels) {
    rules.sends_from(shelf, parcels, order.games, cartons, order.method)
  }

  spec own = Order { ..order, games: rules.needy_games(order, cartons, shelf) }
  claim if own.games.size < order.games.size
      and plan_as_own_order(cartons, own, shelf, steps) is not none {
    result is not none
  }

  claim if own.games.size < order.games.size
      and plan_in_two_parts(cartons, own, shelf, steps) is not none {
    result is not none
  }

  claim terminates
  decreases order.games.size

  scarce = shelf.scarce_for(order.games.size)
  (needy, others) = divide_by_plenty(cartons, order, shelf)
  if others.games.is_empty() {
    return plan_by_choice_of_cartons(cartons, order, scarce, min(steps, max_steps_per_cut))
  }

  first = try (plan_as_own_order(cartons, needy, shelf, steps)
    else plan_in_two_parts(cartons, needy, shelf, steps))

  // A plentiful carton has no count here, so each of the others has a carton that can't run out.
  spare = scarce.without(first)
  rest = try search(cartons, others, spare, steps)
  proof parts_make_the_whole(cartons, order, needy, others, first, rest, scarce, spare)
  proof only_the_scarce_can_run_out(first + rest, cartons, order, shelf, scarce)
  first + rest
}
