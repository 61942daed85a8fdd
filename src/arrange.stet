// Looks for a way to put some games in one carton, by one of three searches. A few games are tried
// in every way that's lined up (lined_up.stet), and failing that at every millimeter (slide.stet).
// More are packed by varying a recipe (recipe.stet).

import ./budget { Budget }
import ./geometry { Extent }
import ./layout { Layout, steps_to_try_a_strip }
import ./lined_up { try_lined_up }
import ./parcel { Placement }
import ./piece { has_clash, pieces_of }
import ./recipe { fullest_layout }
import ./rules
import ./shop { Carton, Game, max_order_size }
import ./slide { try_every_millimeter }

// Past this many, trying everything takes longer than varying a recipe, and finds no more.
pub const max_games_tried_in_full = slide.max_games

// A quick test. If it's false there's no arrangement, but if it's true there may still be none.
pub fn might_hold(carton: Carton, games: [Game]) -> Bool {
  proved require games.size <= max_order_size
  claim if games.size == 1 { result == rules.has_room_for(carton, games[0]) }

  room = carton.room()
  proof if games.size == 1 and games[0].fits_in(room) { what_fits_is_smaller(games[0], room) }
  games.sum(game => game.size.volume()) <= room.volume() and games.all(game => game.fits_in(room))
}

proof fn what_fits_is_smaller(game: Game, room: Extent) {
  require game.fits_in(room)
  claim game.size.volume() <= room.volume()
}

// Returns the games in placing order, or none if no arrangement was found within the budget. The
// carton's own weight limit is left to the caller.
pub fn arrange(games: [Game], carton: Carton, edit budget: Budget) -> List<Placement>? {
  proved require games.size <= max_order_size
  claim if result is some(placements) {
    rules.is_safe_packing(placements, carton) and rules.places_exactly(games, placements)
  }

  claim if games.size == 1 and old budget.steps > steps_to_try_a_strip {
    (result is not none) == rules.has_room_for(carton, games[0])
  }

  if not might_hold(carton, games) { return none }
  pieces = pieces_of(games, carton)
  if has_clash(pieces, carton.room()) { return none }
  layout = if games.size <= max_games_tried_in_full {
    // Games that are lined up are easier to place, and usually better held up.
    try (try_lined_up(Layout.new(carton), pieces, edit budget)
      else try_every_millimeter(pieces, carton, edit budget))
  } else {
    fullest_layout(pieces, carton, edit budget)
  }

  if layout.count() == games.size { layout.placements(games) } else { none }
}

// Places as many of the games as it can, and leaves the others out.
pub fn fill(games: [Game], carton: Carton, edit budget: Budget) -> List<Placement> {
  proved require games.size <= max_order_size
  claim rules.is_safe_packing(result, carton) and rules.places_some_of(games, result)

  fitting = games.filter(game => game.fits_in(carton.room()))
  fullest_layout(pieces_of(fitting, carton), carton, edit budget).placements(fitting)
}
