// Checks that the built server doesn't split 5 to 10 games that one carton is known to hold.
// This starts in an empty folder, with the program's path in PROGRAM and a free port in PORT.
import json
import random
import settings
import /src/budget { Budget, unlimited_steps }
import /src/layout { Layout }
import /src/shop { Carton, Game, ShopFile }
import ./support/bench { Slip }
import ./support/server { ask, with_server }
import ./support/shops { sample_file }

// Piles drawn games into the carton, each at any of its safe spots, until 30 draws have been made.
fn any_load(range: [Game], carton: Carton, edit rng: random.Rng) -> List<Game> {
  var layout = Layout.new(carton), games = List<Game>(), budget = Budget { steps: unlimited_steps }
  for _ in 0..30 {
    game = range[rng.below(range.size)]
    size = rng.choice(game.orientations()) else panic("a game can lie flat")
    spot = rng.choice(layout.spots(size, game.grams, edit budget)) else continue
    layout.add(games.size, game, spot, edit budget)
    games.push(game)
  }

  games
}

// The fullest of many loads of a few kinds of game, which is seldom easy to arrange again.
fn any_tight_load(range: [Game], carton: Carton, edit rng: random.Rng) -> List<Game>? {
  kinds = rng.sample(range, 7)
  List
    .filled_by(300, _ => any_load(kinds, carton, edit rng))
    .filter(games => 5 <= games.size <= 10)
    .filter(games => carton.grams + games.sum(game => game.grams) <= carton.max_grams)
    .max_by(games => games.sum(game => game.size.volume()))
}

fn main() {
  port = settings.port("PORT") else panic("PORT isn't set")
  sample = sample_file()
  large = sample.cartons.first_where(each => each.code == "LARGE") else panic("it's stocked")
  method = sample.methods.first_where(each => each.code == "locker") else panic("it's offered")

  // The smallest games are left out, since they'd take most loads past 10.
  range = sample.games.filter(game => game.fits_in(large.room()) and game.grams > 500)

  var rng = random.new(1), split = List<Text>()
  with_server(json.encode(ShopFile { ..sample, cartons: [large] }), port, (socket, file) => {
    for number in 0..2500 {
      games = any_tight_load(range, large, edit rng) else continue
      slip = Slip { reference: "{number}", method: copy method, games }
      (reply, _) = ask(socket, file, slip)
      if not reply.starts_with("ok {number} parcels 1 ") { split.push(slip.request()) }
    }
  })

  for request in split { Console.print("split: {request}") }
  if not split.is_empty() { panic("games were split, though one carton holds them") }
}
