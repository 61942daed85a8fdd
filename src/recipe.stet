// Packs any number of games by a quick recipe, and varies that at random to get more of them in.

import random
import ./budget { Budget }
import ./geometry { Block }
import ./layout { Layout }
import ./piece { Piece, games_of }
import ./shop { Carton, max_order_size }

const max_orientations = 6
const steps_to_vary_a_game = 20

// A variation has up to 4 changes. While the layout gets no fuller, that limit rises to 20.
const gentle_changes = 4
const bold_changes = 20
const tries_per_change = 5

// Which of its safe spots a game is given.
type Style = layers | walls | stacks

// The spot with the lowest rank is taken.
fn Style.rank(self, spot: Block) -> (Int, Int, Int) {
  match self {
    :layers => (spot.z, spot.y, spot.x)
    :walls => (spot.x, spot.z, spot.y)
    :stacks => (spot.y, spot.x, spot.z)
  }
}

// A quick way to pack: take the games in `sequence`, and give each its best spot in the first
// orientation that has one, starting from its entry in `first_size`.
type Recipe { sequence: List<Size>, first_size: List<Size>, style: Style }
  claim @first_size.size == @sequence.size and every item in @sequence { item < @sequence.size }
  claim every at in 0..@sequence.size, earlier in 0..at { @sequence[earlier] != @sequence[at] }

// Games that have no spot are left out. It stops once it's plain that those that go in will have
// less volume than `to_match`.
fn Recipe.follow(
  self,
  pieces: [Piece],
  carton: Carton,
  to_match: Int,
  edit budget: Budget,
) -> Layout {
  proved require @sequence.size == pieces.size <= max_order_size
  claim result.carton == carton and result.draws_from(games_of(pieces))
  claim budget.steps <= old budget.steps

  var layout = Layout.new(carton), most_volume = pieces.sum(piece => piece.game.size.volume())
  for at, item in @sequence {
    invariant layout.carton == carton and layout.draws_from(games_of(pieces))
    invariant every each in layout.items() { @sequence[..at].has(each) }

    Piece { game, sizes } = pieces[item]
    for tried in 0..sizes.size {
      spots = layout.spots(sizes[(@first_size[item] + tried) % sizes.size], game.grams, edit budget)
      block = spots.min_by(spot => @style.rank(spot)) else continue
      layout.add(item, game, block, edit budget)
      break
    }

    if not layout.has(item) { most_volume -= game.size.volume() }
    if most_volume < to_match { break }
  }

  layout
}

// Makes one random change to the recipe that gave this layout.
fn Recipe.vary(edit self, pieces: [Piece], layout: Layout, edit rng: random.Rng) {
  proved require 0 < pieces.size == @sequence.size
  claim @sequence.size == pieces.size

  (one, other) = (rng.below(pieces.size), rng.below(pieces.size))
  match rng.below(8) {
    0 => @style = Style.all[rng.below(Style.all.size)]
    1 => @sequence.swap(one, other)
    2 => @sequence.insert(other, @sequence.remove(one))
    3 => {
      left_out = @sequence.find_where(item => not layout.has(item)) else one
      @sequence.insert(other, @sequence.remove(left_out))
    }
    4 | 5 => @first_size[one] = rng.below(max_orientations)
    else => {
      // Copies of a game pack best in rows, so they're turned together.
      choice = rng.below(max_orientations)
      for item, piece in pieces {
        if piece.game.size == pieces[one].game.size { @first_size[item] = choice }
      }
    }
  }
}

// Starts by laying the games flat in the order given, and keeps each variation that gets at least
// as much in. Returns the fullest layout, once it has every game or the budget is spent.
pub fn fullest_layout(pieces: [Piece], carton: Carton, edit budget: Budget) -> Layout {
  proved require pieces.size <= max_order_size
  claim result.carton == carton and result.draws_from(games_of(pieces))

  var recipe = Recipe {
    sequence: List.filled_by(pieces.size, item => item),
    first_size: List.filled(pieces.size, 0),
    style: :layers,
  }

  // With this seed a repeated order gets the same plan, and a longer search doesn't retrace a
  // shorter one.
  var rng = random.new(budget.steps)
  var best = recipe.follow(pieces, carton, 0, edit budget), stuck_tries = 0
  while best.count() < pieces.size and not budget.is_spent() {
    decreases budget.steps

    var varied = copy recipe
    max_changes = gentle_changes + stuck_tries / tries_per_change
    for _ in 0..=rng.below(max_changes) { varied.vary(pieces, best, edit rng) }
    budget.spend(steps_to_vary_a_game * pieces.size)
    layout = varied.follow(pieces, carton, best.volume(), edit budget)
    if layout.volume() > best.volume() {
      stuck_tries = 0
    } else if max_changes < bold_changes {
      stuck_tries += 1
    }

    if layout.volume() >= best.volume() { (recipe, best) = (varied, layout) }
  }

  best
}
