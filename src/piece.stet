// The games of one carton, as each search for an arrangement sees them.

import ./geometry { Extent }
import ./rules
import ./shop { Carton, Game }

// A game with its orientations worked out.
pub type Piece { pub readonly game: Game, pub readonly sizes: List<Extent> }
  claim every size in @sizes { rules.is_allowed_pose(@game, size) }

pub spec fn games_of(pieces: [Piece]) -> [Game] { pieces.map(piece => piece.game) }

fn piece_of(game: Game, carton: Carton) -> Piece {
  claim result.game == game and result.is_cut_for(carton)

  Piece { game, sizes: game.orientations().filter(size => size.fits_in(carton.room())) }
}

// It has some sizes if the carton has room for it, and they all fit.
pub spec fn Piece.is_cut_for(self, carton: Carton) -> Bool {
  (not rules.has_room_for(carton, @game) or not @sizes.is_empty())
    and every size in @sizes { size.fits_in(carton.room()) }
}

pub fn pieces_of(games: [Game], carton: Carton) -> List<Piece> {
  claim games_of(result) == games
  claim every piece in result { piece.is_cut_for(carton) }

  games.map(game => piece_of(game, carton))
}

// Two games that don't overlap are side by side, one behind the other, or one above the other.
fn Piece.might_share(self, other: Piece, room: Extent) -> Bool {
  @sizes.any(size => other.sizes.any(other_size => {
    size.length + other_size.length <= room.length
      or size.width + other_size.width <= room.width
      or size.height + other_size.height <= room.height
  }))
}

// Without this, a whole search would be spent around two games that can never both fit.
pub fn has_clash(pieces: [Piece], room: Extent) -> Bool {
  claim if result { pieces.size > 1 }

  for at, piece in pieces {
    if pieces[..at].any(other => not piece.might_share(other, room)) { return true }
  }

  false
}

// Whether a search should try this piece next. Copies of a game are interchangeable, so they go in
// one after another.
pub inline fn may_go_next(item: Size, pieces: [Piece], is_in: pure fn(Size) -> Bool) -> Bool {
  proved require item < pieces.size

  has_earlier_copy = item > 0 and pieces[item - 1].game == pieces[item].game and not is_in(item - 1)
  not is_in(item) and not has_earlier_copy
}
