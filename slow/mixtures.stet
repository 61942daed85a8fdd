// Checks that the packer can't beat the built server by dividing a club's order of a few games.
// Run it in an empty folder, with the program's path in PROGRAM and a free port in PORT.
import net
import random
import settings
import tasks
import /src/shop { Game, Method, ShopFile }
import /test/support/bench { Slip }
import /test/support/server { ask, connect, with_server }
import /test/support/shops { shop_json }

fn price(socket: net.Socket, file: ShopFile, method: Method, games: [Game]) -> Int? {
  ask(socket, file, Slip { reference: "1", method, games }).1
}

// Draws 4 to 10 copies each of two or three games, and divides them in half, and by kind.
fn beaten_mixture(socket: net.Socket, file: ShopFile, seed: Int) -> Text? {
  var rng = random.new(seed)
  method = file.methods[seed % file.methods.size]
  kinds = rng.sample(file.games, rng.between(2, 3))
  games = kinds.flat_map(game => List.filled(rng.between(4, 10), game))
  whole = try price(socket, file, method, games)

  var halves = [List<Game>(), List<Game>()]
  for at, game in games { halves[at % 2].push(game) }
  by_kind = [games.filter(game => game == kinds[0]), games.filter(game => game != kinds[0])]
  for parts in [halves, by_kind] {
    apart = parts.sum(part => price(socket, file, method, part) else panic("the whole was sent"))
    if apart < whole { return Slip { reference: "{seed}", method, games }.request() }
  }

  none
}

fn main() {
  port = settings.port("PORT") else panic("PORT isn't set")
  with_server(shop_json, port, (_, file) => {
    beaten = tasks
      .map_index(150, max_tasks: 4, seed => beaten_mixture(connect(port), file, seed))
      .filter_map(order => order)
    for order in beaten { Console.print("cheaper as two orders: {order}") }
    if not beaten.is_empty() { panic("the packer can beat the server") }
  })
}
