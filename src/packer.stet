// Finds the cheapest parcel for a group of games that travel together.

import ./arrange { arrange, fill, might_hold }
import ./layout { Budget }
import ./parcel { Parcel, Placement, cheapest_rate }
import ./shop { Carton, Game, Method, Rate }

// The most that's spent on one group of games in one carton, for each game in the group. Once the
// order's own budget is spent, what's left to do is done in a hurry.
const steps_per_game = 100_000
const filling_steps_per_game = 3_000
const hurried_steps_per_game = 1_000

// A carton that might hold a group, and the rate that it would then go by.
pub data Quote { carton: Carton, rate: Rate }

pub fn Quote.cents(self) -> Int { @carton.cents + @rate.cents }

// Works on one order. `tried` has each arrangement that was looked for, by the codes of its carton
// and its games.
pub type Packer {
  cartons: List<Carton>,
  method: Method,
  pub budget: Budget,
  tried: Map<(Text, List<Text>), List<Placement>?> = Map(),
}

pub fn Packer.new(cartons: [Carton], method: Method, steps: Int) -> Packer {
  Packer { cartons, method, budget: Budget { steps } }
}

// The cheapest is first. Of two that cost the same, the smaller leaves less room to rattle.
pub fn Packer.quotes(self, games: [Game]) -> List<Quote> {
  grams = games.sum(game => game.grams)
  var quotes = List<Quote>()
  for carton in @cartons {
    if might_hold(carton, games) and cheapest_rate(@method, carton, grams) is some(rate) {
      quotes.push(Quote { carton, rate })
    }
  }

  quotes.sorted_by(quote => (quote.cents(), quote.carton.inside.volume()))
}

fn Packer.search(edit self, games: [Game], carton: Carton) -> List<Placement>? {
  steps = games.size * if @budget.is_spent() { hurried_steps_per_game } else { steps_per_game }
  var share = Budget { steps }
  placements = arrange(games, carton, edit share)
  @budget.spend(steps - share.steps)
  placements
}

pub fn Packer.pack_in(edit self, games: [Game], quote: Quote) -> Parcel? {
  sorted = largest_first(games)
  key: (Text, List<Text>) = (quote.carton.code, sorted.map(game => Text(game.code)))
  if not @tried.has(key) {
    placements = @search(sorted, quote.carton)
    @tried[key] = placements
  }

  Parcel { carton: quote.carton, rate: quote.rate, placements: try @tried[key] }
}

// The cheapest parcel that's found for these games.
pub fn Packer.pack(edit self, games: [Game]) -> Parcel? {
  for quote in @quotes(games) {
    if @pack_in(games, quote) is some(parcel) { return parcel }
  }

  none
}

// Parcels that each take some of these games. Each carton is filled once, and since a packer could
// stop at any step of that, every beginning of its placing order is a parcel too.
pub fn Packer.part_loads(edit self, games: [Game]) -> List<Parcel> {
  var parcels = List<Parcel>()
  for carton in copy @cartons {
    if cheapest_rate(@method, carton, 0) is none { continue }
    steps = if @budget.is_spent() { 0 } else { games.size * filling_steps_per_game }
    var share = Budget { steps }, grams = 0
    placements = fill(largest_first(games), carton, edit share)
    @budget.spend(steps - share.steps)

    for index, placement in placements {
      grams += placement.game.grams
      rate = cheapest_rate(@method, carton, grams) else break
      parcels.push(Parcel { carton, rate, placements: placements[..index + 1] })
    }
  }

  parcels
}

// Large games come first, as they're the hardest to find room for. Sorting also makes a plan the
// same whatever order its games were listed in.
pub fn largest_first(games: [Game]) -> List<Game> {
  games.sorted_by(game => (-game.size.volume(), game.code[..]))
}
