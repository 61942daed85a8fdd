// Tries every way to pack a few games with each one's left and front lined up on the padding, or on
// another game.

import ./budget { Budget }
import ./layout { Layout, steps_to_try_a_strip }
import ./piece { Piece, games_of, may_go_next }
import ./shop { max_order_size }

// Tries each remaining game next, in each orientation and at each spot.
// allow(deep-input): each level places one more of at most four games.
pub fn try_lined_up(layout: Layout, pieces: [Piece], edit budget: Budget) -> Layout? {
  proved require layout.count() <= pieces.size <= max_order_size
  proved require layout.draws_from(games_of(pieces))
  claim if result is some(finished) {
    finished.carton == layout.carton
      and finished.draws_from(games_of(pieces))
      and finished.count() == pieces.size
  }

  claim if layout.count() == pieces.size { result is not none }

  // A game on its own goes in the first spot that's tried, if the budget lasts that long.
  spec is_lone_fit = pieces.size == 1
    and layout.count() == 0
    and old budget.steps > steps_to_try_a_strip
    and pieces[0].is_cut_for(layout.carton)
    and not pieces[0].sizes.is_empty()
  claim if is_lone_fit { result is not none }

  claim budget.steps <= old budget.steps
  claim terminates
  decreases pieces.size - layout.count()

  if layout.count() == pieces.size { return layout }

  for item, piece in pieces {
    invariant if is_lone_fit { item == 0 and budget.steps > steps_to_try_a_strip }

    if not may_go_next(item, pieces, other => layout.has(other)) { continue }

    for sizes_tried, size in piece.sizes {
      invariant if is_lone_fit { sizes_tried == 0 and budget.steps > steps_to_try_a_strip }

      for spots_tried, block in layout.spots(size, piece.game.grams, edit budget) {
        invariant if is_lone_fit { spots_tried == 0 and budget.steps > 0 }

        if budget.is_spent() { return none }
        var next = copy layout
        next.add(item, piece.game, block, edit budget)
        if try_lined_up(next, pieces, edit budget) is some(finished) { return finished }
      }
    }
  }

  none
}
