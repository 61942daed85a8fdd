// Gives each game a carton of its own, whenever the shelf allows that at all.

part proofs/one_each

import ./packer { Packer, Quote }
import ./parcel { Parcel }
import ./rules
import ./shelf { Shelf }
import ./shop { Carton, Game, Rate }

// Makes sure that one of these cartons is free, if need be by moving a game out of one and into
// another. The first games have `chosen` one of their `options`. `tried` has the cartons that have
// been looked at, and are all in use.
// allow(deep-input): each level moves a different one of at most 100 games.
fn make_room(
  code: Str,
  options: [List<Quote>],
  shelf: Shelf,
  edit chosen: List<Quote>,
  edit tried: List<Text>,
) -> Bool {
  proved require is_choice(chosen, options, shelf)
  claim is_choice(chosen, options, shelf) and chosen.size == (old chosen).size
  claim every each in old tried { tried.has(each) }
  claim if result {
    rules.has_enough(shelf, code, times_chosen(code, chosen) + 1)
      and not (old tried).has(code)
      and every game in 0..chosen.size {
        if (old tried).has((old chosen)[game].carton.code) { chosen[game] == (old chosen)[game] }
      }
  } else {
    chosen == old chosen and tried.has(code) and every each in tried {
      (old tried).has(each) or is_dead_end(each, tried, chosen, options, shelf)
    }
  }

  claim terminates
  decreases count_untried(tried, shelf.counts.keys())

  if tried.has(code) { return false }
  if shelf.has(code, chosen.count(quote => quote.carton.code == code) + 1) { return true }

  tried.push(code)
  for game in 0..chosen.size {
    invariant chosen == old chosen
      and tried.has(code)
      and every each in old tried { tried.has(each) }
    invariant every each in tried {
      (old tried).has(each) or each == code or is_dead_end(each, tried, chosen, options, shelf)
    }

    invariant every done in 0..game {
      if chosen[done].carton.code == code { are_tried(options[done], tried) }
    }

    if chosen[game].carton.code != code { continue }
    for at, quote in options[game] {
      invariant chosen == old chosen
        and tried.has(code)
        and every each in old tried { tried.has(each) }
      invariant every each in tried {
        (old tried).has(each) or each == code or is_dead_end(each, tried, chosen, options, shelf)
      }

      invariant every done in 0..game {
        if chosen[done].carton.code == code { are_tried(options[done], tried) }
      }

      invariant are_tried(options[game][..at], tried)

      proof fewer_are_untried(old tried, tried, shelf.counts.keys())
      if make_room(quote.carton.code, options, shelf, edit chosen, edit tried) {
        chosen[game] = quote
        return true
      }
    }
  }

  false
}

// Chooses for the next game. Returns false if the games so far can't all have a carton.
fn choose_next(
  options: [List<Quote>],
  shelf: Shelf,
  edit chosen: List<Quote>,
  edit tried: List<Text>,
) -> Bool {
  proved require is_choice(chosen, options, shelf), chosen.size < options.size, tried.is_empty()
  claim is_choice(chosen, options, shelf)
  claim if result {
    chosen.size == (old chosen).size + 1
  } else {
    is_stuck(tried, chosen, options, shelf)
  }

  quotes = options[chosen.size]
  for at, quote in quotes {
    invariant chosen == old chosen and are_tried(quotes[..at], tried)
    invariant every code in tried { is_dead_end(code, tried, chosen, options, shelf) }

    if make_room(quote.carton.code, options, shelf, edit chosen, edit tried) {
      chosen.push(quote)
      return true
    }
  }

  false
}

// While nothing runs short, each game gets its cheapest carton.
pub fn parcels(games: [Game], shelf: Shelf, edit packer: Packer) -> List<Parcel>? {
  claim if result is some(parcels) {
    rules.sends_from(shelf, parcels, games, packer.cartons, packer.method)
  } else {
    not rules.is_easy(games, packer.cartons, packer.method.rates, shelf)
  }

  options = games.map(game => packer.quotes([game], Shelf {}))
  prove are_all_options(options, games, packer.cartons, packer.method.rates)
  var chosen = List<Quote>()
  for done in 0..games.size {
    invariant is_choice(chosen, options, shelf) and chosen.size == done

    var tried = List<Text>()
    if not choose_next(options, shelf, edit chosen, edit tried) {
      prove every pairs: List<(Game, Carton)> {
        not rules.is_carton_each(pairs, games, packer.cartons, packer.method.rates, shelf)
      } by {
        stuck_means_no_way(
          pairs, games, tried, chosen, options, shelf, packer.cartons, packer.method.rates,
        )
      }

      return none
    }
  }

  var parcels = List<Parcel>()
  for at, game in games {
    invariant rules.sends(parcels, games[..at], packer.cartons, packer.method)
    invariant every code: Text {
      rules.cartons_used(code, parcels) == times_chosen(code, chosen[..at])
    }

    parcels.push(packer.pack_in([game], chosen[at]) else panic("it was quoted for this carton"))
  }

  parcels
}
