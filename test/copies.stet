// Checks that the packer can't beat the built server by dividing the copies of one game.
// This starts in an empty folder, with the program's path in PROGRAM and a free port in PORT.
import net
import settings
import tasks
import /src/shop { Game, Method, ShopFile }
import ./support/bench { Slip }
import ./support/server { ask, connect, with_server }
import ./support/shops { shop_json }

// Tries every way to divide up to 40 copies. Returns the orders that cost more than their parts.
fn beaten_copies(socket: net.Socket, file: ShopFile, method: Method, game: Game) -> List<Text> {
  var prices: List<Int> = [0], beaten = List<Text>()
  for count in 1..=40 {
    slip = Slip { reference: "{count}", method: copy method, games: List.filled(count, game) }
    whole = ask(socket, file, slip).1 else break
    prices.push(whole)
    for part in 1..=count / 2 {
      if prices[part] + prices[count - part] < whole { beaten.push_unique(slip.request()) }
    }
  }

  beaten
}

fn main() {
  port = settings.port("PORT") else panic("PORT isn't set")
  with_server(shop_json, port, (_, file) => {
    pairs = file.games.flat_map(game => file.methods.map(method => (method, game)))
    beaten = tasks
      .map(
        pairs,
        max_tasks: 4,
        ((method, game)) => beaten_copies(connect(port), file, method, game),
      )
      .flat_map(orders => orders)
    for order in beaten { Console.print("cheaper as two orders: {order}") }
    if not beaten.is_empty() { panic("the packer can beat the server") }
  })
}
