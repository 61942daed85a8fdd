// Checks how cheap the built server's plans are, for orders too large to be split in full.
// This starts in an empty folder, with the program's path in PROGRAM and a free port in PORT.
import json
import net
import random
import settings
import /src/shop { ShopFile }
import ./support/bench { Slip }
import ./support/optimum
import ./support/server { ask, with_server }
import ./support/shops { shop_json }

// Nobody knows the optimum for these, so they're held to what they cost when this was written.
fn stay_as_cheap_as_before(socket: net.Socket, file: ShopFile) {
  var rng = random.new(1), total = 0
  for count in 4..=100 by 4 {
    slip = bench.any_slip(file, count, edit rng)
    total += ask(socket, file, slip).1 else 0
  }

  Console.print("drawn orders from the sample shop: {total} cents")
  if total * 100 > 125_713 * 101 { panic("large orders have become dearer") }
}

// Many of these orders have too many copies to be weighed at once. When this was written, they were
// 82 cents over their optimum in all. Sending each game alone is 77% over.
fn stay_near_the_optimum(port: net.Port) {
  var total = 0, lowest_total = 0
  for count in 11..=100 by 2 {
    var rng = random.new(count)
    shop = optimum.any_stacking_shop(kinds: 3, is_fragile: rng.chance(0.5), edit rng)
    games = List.filled_by(count, _ => shop.games[rng.below(3)])
    slip = Slip { reference: "{count}", method: shop.methods[0], games }
    (lowest, _) = optimum.cheapest(games, shop.cartons, slip.method, optimum.holds_stack)
      else panic("it can be sent")
    with_server(json.encode(shop), port, (socket, file) => {
      cents = ask(socket, file, slip).1 else panic("it can be sent")
      if cents < lowest or cents * 100 > lowest * 102 {
        panic("{count} games cost {cents}, not {lowest}")
      }

      total += cents
    })

    lowest_total += lowest
  }

  Console.print("stacking shops: {total} cents, where the optimum is {lowest_total}")
  if total * 1000 > lowest_total * 1001 { panic("large orders are too dear") }
}

fn main() {
  port = settings.port("PORT") else panic("PORT isn't set")
  with_server(shop_json, port, (socket, file) => stay_as_cheap_as_before(socket, file))
  stay_near_the_optimum(port)
}
