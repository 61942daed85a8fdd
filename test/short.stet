// Checks how cheap the built server's plans are, for large orders whose usual cartons are short.
// This starts in an empty folder, with the program's path in PROGRAM and a free port in PORT.
import json
import random
import settings
import ./support/bench { Slip }
import ./support/optimum
import ./support/server { ask_from, run_short, with_shelf }

fn main() {
  port = settings.port("PORT") else panic("PORT isn't set")
  for count in 11..=40 {
    var rng = random.new(count)
    shop = optimum.any_stacking_shop(kinds: 3, is_fragile: rng.chance(0.5), edit rng)
    games = List.filled_by(count, _ => shop.games[rng.below(3)])
    slip = Slip { reference: "{count}", method: shop.methods[0], games }
    with_shelf(json.encode(shop), port, (socket, file) => {
      var counts = run_short(socket, file, slip, edit rng)
      counts.retain((_, left) => left < count)  // The model is slow for each carton that's counted.
      lowest =
        optimum.cheapest_from_shelf(games, shop.cartons, slip.method, counts, optimum.holds_stack)
      if ask_from(counts, socket, file, slip).1 != lowest.map(cost => cost.0) {
        panic("{count} games didn't get the optimum")
      }
    })
  }
}
