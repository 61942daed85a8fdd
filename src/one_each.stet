// Gives each game a carton of its own, whenever the shelf allows that at all.

import ./packer { Packer, Quote }
import ./parcel { Parcel }
import ./rules
import ./shelf { Shelf }
import ./shop { Game, max_order_size }

// Makes sure that one of these cartons is free, if need be by moving a game out of one and into
// another. The first games have `chosen` one of their `options`. `tried` has the cartons that have
// been looked at, and are all in use.
// allow(deep-input): each level moves a different one of at most 100 games.
fn make_room(
  code: Str,
  options: [List<Quote>],
  shelf: Shelf,
  edit chosen: List<Quote>,
  edit tried: List<Text>,
) -> Bool {
  if tried.has(code) { return false }
  if shelf.has(code, chosen.count(quote => quote.carton.code == code) + 1) { return true }

  tried.push(code)
  for game in 0..chosen.size {
    if chosen[game].carton.code != code { continue }
    for quote in options[game] {
      if make_room(quote.carton.code, options, shelf, edit chosen, edit tried) {
        chosen[game] = quote
        return true
      }
    }
  }

  false
}

// Chooses for the next game. Returns false if the games so far can't all have a carton.
fn choose_next(options: [List<Quote>], shelf: Shelf, edit chosen: List<Quote>) -> Bool {
  var tried = List<Text>()
  for quote in options[chosen.size] {
    if make_room(quote.carton.code, options, shelf, edit chosen, edit tried) {
      chosen.push(quote)
      return true
    }
  }

  false
}

// While nothing runs short, each game gets its cheapest carton.
pub fn parcels(games: [Game], shelf: Shelf, edit packer: Packer) -> List<Parcel>? {
  claim if result is some(parcels) {
    rules.sends_from(shelf, parcels, games, packer.cartons, packer.method)
  }

  options = games.map(game => packer.quotes([game], Shelf {}))
  var chosen = List<Quote>()
  for _ in games {
    if not choose_next(options, shelf, edit chosen) { return none }
  }

  var parcels = List<Parcel>()
  for at, game in games {
    parcels.push(packer.pack_in([game], chosen[at]) else panic("it was quoted for this carton"))
  }

  parcels
}
