// Finds the cheapest parcel for a group of games that travel together.

part proofs/packer

import ./arrange { arrange, fill, max_games_tried_in_full, might_hold }
import ./budget { Budget, unlimited_steps }
import ./geometry { Block }
import ./parcel { Parcel, Placement, cheapest_rate }
import ./rules
import ./shelf { Shelf }
import ./shop { Carton, Game, Method, Rate, max_order_size }

// The most that's spent on one group of games in one carton, for each game in the group, if it's
// too large to try in full.
pub table Effort | steps_per_game: Int {
  brief          | 10_000
  usual          | 100_000
  long           | 400_000
  longer         | 1_600_000
  longest        | 6_400_000
}

// A search can overrun the order's budget by this much, which takes about a tenth of a second.
const max_steps_per_search = 25_000_000

// Once the order's own budget is spent, what's left is done in a hurry.
const hurried_steps_per_game = 1_000
const filling_steps_per_game = 3_000
const lookup_steps_per_game = 50

// A carton that might hold a group, and the rate that it would then go by.
pub data Quote { carton: Carton, rate: Rate }

pub fn Quote.cents(self) -> Int { @carton.cents + @rate.cents }

// The lowest is best. Of two that cost the same, the smaller leaves less room to rattle.
fn Quote.rank(self) -> (Int, Int) { (@cents(), @carton.inside.volume()) }

// The searches for one group in one carton: how many steps each was given, and what the last found.
type Searches { steps: List<Int> = [], found: List<Placement>? = none }

// Works on one order. `tried` has each arrangement that was found, or looked for with no hurry, by
// its carton and its games.
pub type Packer {
  pub readonly cartons: List<Carton>,
  pub readonly method: Method,
  pub budget: Budget,
  pub effort: Effort = :usual,
  tried: Map<(Carton, List<Game>), Searches> = Map(),
}
  claim every key, searches in @tried { is_outcome(searches.found, key.1, key.0) }

spec fn is_outcome(found: List<Placement>?, games: [Game], carton: Carton) -> Bool {
  if found is some(placements) {
    rules.is_safe_packing(placements, carton) and rules.places_exactly(games, placements)
  } else {
    games.size != 1 or not rules.has_room_for(carton, games[0])
  }
}

// The carton is stocked, and the rate is the cheapest that takes it with these games in it.
pub spec fn Quote.is_for(self, games: [Game], cartons: [Carton], method: Method) -> Bool {
  cartons.has(@carton) and rules.is_cheapest(@rate, method, @carton, games.sum(game => game.grams))
}

pub fn Packer.new(cartons: [Carton], method: Method, steps: Int) -> Packer {
  Packer { cartons, method, budget: Budget { steps } }
}

// The best is first. Cartons that have run out are left out.
pub fn Packer.quotes(self, games: [Game], shelf: Shelf) -> List<Quote> {
  proved require games.size <= max_order_size
  claim every quote in result { quote.is_for(games, @cartons, @method) }
  claim every quote in result {
    rules.has_enough(shelf, quote.carton.code, 1) and might_hold(quote.carton, games)
  }

  claim every later in 1..result.size, earlier in 0..later {
    result[earlier].cents() <= result[later].cents()
  }

  claim every carton in @cartons, rate in @method.rates {
    if rules.has_enough(shelf, carton.code, 1)
        and might_hold(carton, games)
        and rules.takes(rate, carton, games.sum(game => game.grams)) {
      any quote in result { quote.carton == carton }
    }
  }

  grams = games.sum(game => game.grams)
  var quotes = List<Quote>()
  for carton in @cartons {
    if not shelf.has(carton.code) { continue }
    if might_hold(carton, games) and cheapest_rate(@method, carton, grams) is some(rate) {
      quotes.push(Quote { carton, rate })
    }
  }

  quotes.sorted_by(quote => quote.rank())
}

fn Packer.steps_for(self, games: [Game]) -> Int {
  proved require games.size <= max_order_size

  if @budget.is_spent() { return games.size * hurried_steps_per_game }
  if games.size <= max_games_tried_in_full { return unlimited_steps }

  // Copies of one game have few arrangements, so they stop at a long search. With more, an order of
  // them could run out of budget before a search that its parts get, and cost more than they do.
  is_uniform = games.all(game => game == games[0])
  most = if is_uniform { Effort.long } else { Effort.longest }
  min(games.size * min(@effort.steps_per_game, most.steps_per_game), max_steps_per_search)
}

// No search is run twice, and none is run for games that are known to fit.
fn Packer.search(edit self, games: [Game], carton: Carton) -> List<Placement>? {
  proved require games.size <= max_order_size
  claim is_outcome(result, games, carton)
  claim @budget.steps <= old @budget.steps

  @budget.spend(games.size * lookup_steps_per_game)
  key: (Carton, List<Game>) = (carton, copy games)
  (steps, is_hurried) = (@steps_for(games), @budget.is_spent())
  earlier = @tried.get(key) else Searches {}
  if earlier.found is not none or earlier.steps.has(steps) { return earlier.found }

  var share = Budget { steps }
  found = arrange(games, carton, edit share)
  @budget.settle(steps, share)
  if found is not none or not is_hurried {
    @tried[key] = Searches { steps: copy earlier.steps + [steps], found }
  }

  found
}

pub fn Packer.pack_in(edit self, games: [Game], quote: Quote) -> Parcel? {
  proved require games.size <= max_order_size
  proved require not games.is_empty(), quote.is_for(games, @cartons, @method)
  claim if result is some(parcel) {
    rules.is_ready(parcel, @cartons, @method) and rules.places_exactly(games, parcel.placements)
  }

  claim if result is some(parcel) { parcel.carton == quote.carton and parcel.rate == quote.rate }
  claim if games.size == 1 and rules.has_room_for(quote.carton, games[0]) { result is not none }

  claim @budget.steps <= old @budget.steps

  placements = try @search(largest_first(games), quote.carton)
  parcel = Parcel { carton: quote.carton, rate: quote.rate, placements }
  proof same_games_weigh_the_same(games, parcel.placements)
  parcel
}

// The cheapest parcel that's found for these games.
pub fn Packer.pack(edit self, games: [Game], shelf: Shelf) -> Parcel? {
  proved require games.size <= max_order_size
  proved require not games.is_empty()
  claim if result is some(parcel) {
    rules.is_ready(parcel, @cartons, @method) and rules.places_exactly(games, parcel.placements)
  }

  claim if result is some(parcel) { rules.has_enough(shelf, parcel.carton.code, 1) }

  // A game on its own is packed whenever it can be, and as cheaply as it can be.
  claim if games.size == 1 {
    every carton in @cartons, rate in @method.rates {
      if rules.has_enough(shelf, carton.code, 1)
          and rules.has_room_for(carton, games[0])
          and rules.takes(rate, carton, games[0].grams) {
        result is some(parcel) and parcel.cents() <= carton.cents + rate.cents
      }
    }
  }

  quotes = @quotes(games, shelf)
  for at, quote in quotes {
    invariant if games.size == 1 {
      every tried in quotes[..at] { not rules.has_room_for(tried.carton, games[0]) }
    }

    if @pack_in(games, quote) is some(parcel) { return parcel }
  }

  none
}

// Moves a parcel's games to a better carton from the shelf, if one is found that holds them.
pub fn Packer.rebox(edit self, parcel: Parcel, shelf: Shelf) -> Parcel {
  proved require parcel.placements.size <= max_order_size, rules.is_ready(parcel, @cartons, @method)
  claim rules.is_ready(result, @cartons, @method)
    and rules.places_exactly(parcel.games(), result.placements)
  claim result.carton == parcel.carton or rules.has_enough(shelf, result.carton.code, 1)

  games = parcel.games()
  to_beat = Quote { carton: parcel.carton, rate: parcel.rate }.rank()
  for quote in @quotes(games, shelf) {
    if quote.rank() >= to_beat { break }
    if @pack_in(games, quote) is some(better) { return better }
  }

  parcel
}

// Parcels that each take some of these games. Each carton is filled once, and since a packer could
// stop at any step of that, every beginning of its placing order is a parcel too.
pub fn Packer.part_loads(edit self, games: [Game], shelf: Shelf) -> List<Parcel> {
  proved require games.size <= max_order_size
  claim every parcel in result {
    rules.is_ready(parcel, @cartons, @method) and rules.places_some_of(games, parcel.placements)
  }

  claim every parcel in result { rules.has_enough(shelf, parcel.carton.code, 1) }

  var parcels = List<Parcel>()
  for carton in copy @cartons {
    if not shelf.has(carton.code) or cheapest_rate(@method, carton, 0) is none { continue }
    steps = if @budget.is_spent() { 0 } else { games.size * filling_steps_per_game }
    var share = Budget { steps }, grams = 0
    placements = fill(largest_first(games), carton, edit share)
    @budget.settle(steps, share)

    for index, placement in placements {
      invariant grams == placements[..index].sum(each => each.game.grams)
      invariant every parcel in parcels {
        rules.is_ready(parcel, @cartons, @method) and rules.places_some_of(games, parcel.placements)
      }

      grams += placement.game.grams
      rate = cheapest_rate(@method, carton, grams) else break
      proof packer_may_stop_early(placements, carton, index + 1)
      prove rules.is_ready(
        Parcel { carton, rate, placements: placements[..index + 1] },
        @cartons,
        @method,
      )
      prove rules.places_some_of(games, placements[..index + 1])
      parcels.push(Parcel { carton, rate, placements: placements[..index + 1] })
    }
  }

  parcels
}

// Large games come first, as they're the hardest to find room for. Sorting also makes a plan the
// same whatever order its games were listed in.
pub fn largest_first(games: [Game]) -> List<Game> {
  claim every game: Game {
    rules.times_listed(game, result) == rules.times_listed(game, games)
  }

  claim result.size == games.size and every game in result { games.has(game) }

  games.sorted_by(game => (-game.size.volume(), game.code[..]))
}
