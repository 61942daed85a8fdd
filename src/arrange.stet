// Looks for a way to put some games in one carton.

import ./geometry { Extent }
import ./layout { Budget, Layout }
import ./parcel { Placement }
import ./shop { Carton, Game }

// A game with its orientations worked out.
type Piece { game: Game, sizes: List<Extent> }

fn pieces_of(games: [Game], carton: Carton) -> List<Piece> {
  games.map(game => Piece {
    game,
    sizes: game.orientations().filter(size => size.fits_in(carton.room())),
  })
}

// A quick test. If it's false there's no arrangement, but if it's true there may still be none.
pub fn might_hold(carton: Carton, games: [Game]) -> Bool {
  room = carton.room()
  games.sum(game => game.size.volume()) <= room.volume() and games.all(game => game.fits_in(room))
}

// Tries each remaining game next, in each orientation and at each spot.
fn try_everything(layout: Layout, pieces: [Piece], edit budget: Budget) -> Layout? {
  if layout.count() == pieces.size { return layout }

  for item, piece in pieces {
    // Copies of a game are interchangeable, so they go in one after another.
    has_earlier_copy = item > 0 and pieces[item - 1].game == piece.game and not layout.has(item - 1)
    if layout.has(item) or has_earlier_copy { continue }

    for size in piece.sizes {
      for block in layout.spots(size, piece.game.grams, edit budget) {
        if budget.is_spent() { return none }
        var next = copy layout
        next.add(item, piece.game, block, edit budget)
        if try_everything(next, pieces, edit budget) is some(finished) { return finished }
      }
    }
  }

  none
}

// Returns the games in placing order, or none if no arrangement was found within the budget. The
// carton's own weight limit is left to the caller.
pub fn arrange(games: [Game], carton: Carton, edit budget: Budget) -> List<Placement>? {
  if not might_hold(carton, games) { return none }
  layout = try try_everything(Layout.new(carton), pieces_of(games, carton), edit budget)
  layout.placements(games)
}
