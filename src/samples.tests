// What the tests share.
import ./geometry { Extent }
import ./protocol
import ./shelf { Shelf }
import ./shop { Carton, Order, Shop }
import /test/support/shops { sample_file }

pub fn sample_shop() -> Shop { Shop.new(sample_file()) }

// Reads `METHOD ITEM…` as an order from the sample shop.
pub fn sample_order(words: Str) -> Order {
  request = protocol.read_request("pack 1 {words}") else panic("that's a request")
  request.order(sample_shop())
}

// A range of 45 cartons, in even steps of size and price.
pub fn many_cartons() -> List<Carton> {
  var cartons = List<Carton>()
  for length in 350..=550 by 100 {
    for width in 250..=350 by 50 {
      for height in 150..=350 by 50 {
        size = Extent { length, width, height }
        cents = (length + width + height) / 10
        cartons.push(Carton {
          code: "{size}",
          inside: size,
          outside: size,
          padding: 10,
          grams: 500,
          max_grams: 25_000,
          cents,
        })
      }
    }
  }

  cartons
}

// Every carton of the sample shop has run out.
pub const no_cartons =
  "MAILER 0 SMALL 0 FLAT 0 SQUARE 0 DOUBLE 0 LONG 0 WIDE 0 CUBE 0 LARGE 0 BOARD 0"

// Reads `CARTON COUNT CARTON COUNT…`.
pub fn shelf_of(counts: Str) -> Shelf {
  var shelf = Shelf {}
  for pair in counts.words().list().chunks(2) {
    shelf.counts[pair[0]] = pair[1].to_int() else panic("that's a count")
  }

  shelf
}
