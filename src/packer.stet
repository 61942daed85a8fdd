// Finds the cheapest parcel for a group of games that travel together.

import ./arrange { arrange, might_hold }
import ./layout { Budget }
import ./parcel { Parcel, cheapest_rate }
import ./shop { Carton, Game, Method, Rate }

// The most that's spent on one group of games in one carton, for each game in the group.
const steps_per_game = 100_000

// A carton that might hold a group, and the rate that it would then go by.
pub data Quote { carton: Carton, rate: Rate }

pub fn Quote.cents(self) -> Int { @carton.cents + @rate.cents }

// Works on one order.
pub type Packer { cartons: List<Carton>, method: Method }

pub fn Packer.new(cartons: [Carton], method: Method) -> Packer { Packer { cartons, method } }

// The cheapest is first. Of two that cost the same, the smaller leaves less room to rattle.
pub fn Packer.quotes(self, games: [Game]) -> List<Quote> {
  grams = games.sum(game => game.grams)
  var quotes = List<Quote>()
  for carton in @cartons {
    if might_hold(carton, games) and cheapest_rate(@method, carton, grams) is some(rate) {
      quotes.push(Quote { carton, rate })
    }
  }

  quotes.sorted_by(quote => (quote.cents(), quote.carton.inside.volume()))
}

pub fn Packer.pack_in(self, games: [Game], quote: Quote) -> Parcel? {
  var budget = Budget { steps: steps_per_game * games.size }
  placements = try arrange(games, quote.carton, edit budget)
  Parcel { carton: quote.carton, rate: quote.rate, placements }
}

pub fn Packer.pack(self, games: [Game]) -> Parcel? {
  for quote in @quotes(games) {
    if @pack_in(games, quote) is some(parcel) { return parcel }
  }

  none
}

// Large games come first, as they're the hardest to find room for. Sorting also makes a plan the
// same whatever order its games were listed in.
pub fn largest_first(games: [Game]) -> List<Game> {
  games.sorted_by(game => (-game.size.volume(), game.code[..]))
}
