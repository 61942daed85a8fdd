// Tries every way to pack a few games, at every millimeter.
//
// `try_every_pile` settles what rests on what, and so each game's height. Then `positions` slides
// the games sideways, until none is in another's way and each is steady.
//
// Sliding keeps a range for how far each game may be from each other one, and from the walls. It
// tries them all as far to the left and the front as those allow. If that has a flaw, it divides
// the ranges and tries each part, so no position is passed over unless it can't work.

import ./budget { Budget }
import ./geometry { Extent, Offset, max_millimeters }
import ./layout { Layout }
import ./piece { Piece, games_of, may_go_next }
import ./shop { Carton }

pub const max_games = 4

const steps_to_stack_a_game = 5
const steps_to_try_ranges = 200

// A game's step in its pile, or the corner of the room.
type Point = Int where 0 <= it <= max_games
const corner = max_games

// `item` is the game's position in the list that's being packed, and `z` is its height above the
// floor. `supports` says which of the earlier games it may rest on. It has to be clear of the
// others.
data Stacked { item: Size, size: Extent, z: Offset, supports: [Bool; max_games] }

fn Stacked.top(self) -> Int { @z + @size.height }

// A quick test. If it's false the game has no place in the pile, but if it's true it may have none.
fn Stacked.might_join(self, pile: [Stacked], room: Extent) -> Bool {
  proved require pile.size <= max_games

  var held_area = 0
  for step, other in pile {
    if @supports[step] {
      held_area += min(@size.length, other.size.length) * min(@size.width, other.size.width)
    } else if other.top() >= @z
        and @size.length + other.size.length > room.length
        and @size.width + other.size.width > room.width {
      return false
    }
  }

  @top() <= room.height and (@z == 0 or held_area >= @size.steady_area())
}

type Axis = x | y

fn Axis.other(self) -> Axis {
  if self is :x { :y } else { :x }
}

fn Axis.side(self, size: Extent) -> Offset {
  if self is :x { size.length } else { size.width }
}

type Distance = Int where -max_millimeters <= it <= max_millimeters

// `most[axis][from][to]` is the furthest that `to` may be to the right of `from`, or behind it.
type Ranges { most: [[[Distance; corner + 1]; corner + 1]; 2] }

fn Ranges.new() -> Ranges {
  var ranges = Ranges { most: [[[max_millimeters; corner + 1]; corner + 1]; 2] }
  for edit most in ranges.most {
    for point in 0..=corner { most[point][point] = 0 }
  }

  ranges
}

fn Ranges.greatest(self, axis: Axis, from: Point, to: Point) -> Distance {
  @most[Int(axis)][from][to]
}

fn Ranges.least(self, axis: Axis, from: Point, to: Point) -> Distance { -@greatest(axis, to, from) }

// Narrows one range, and all that follow from it. Returns false if that leaves no position.
fn Ranges.limit(edit self, axis: Axis, from: Point, to: Point, distance: Int) -> Bool {
  if distance >= @greatest(axis, from, to) { return true }
  if distance < @least(axis, from, to) { return false }

  edit most = @most[Int(axis)]
  for first in 0..=corner {
    for last in 0..=corner {
      through = most[first][from] + distance + most[to][last]
      most[first][last] = Distance.of(min(most[first][last], through)) else return false
    }
  }

  true
}

fn Ranges.limited(self, axis: Axis, from: Point, to: Point, distance: Int) -> Ranges? {
  var narrowed = self
  if narrowed.limit(axis, from, to, distance) { narrowed } else { none }
}

// How far `to` is beyond `from`, when every game is as near to the corner as it may be.
fn Ranges.tried(self, axis: Axis, from: Point, to: Point) -> Int {
  @least(axis, corner, to) - @least(axis, corner, from)
}

// Two games of a pile, by their steps and their sizes.
type Pair { lower: Point, upper: Point, lower_size: Extent, upper_size: Extent }

// The length that they have in common, if the upper begins this far beyond the lower.
fn Pair.overlap(self, axis: Axis, distance: Int) -> Offset {
  proved require -2 * max_millimeters <= distance <= 2 * max_millimeters

  max(0, min(distance + axis.side(@upper_size), axis.side(@lower_size)) - max(distance, 0))
}

fn Pair.tried_overlap(self, axis: Axis, ranges: Ranges) -> Offset {
  @overlap(axis, ranges.tried(axis, @lower, @upper))
}

// The nearer they are to being lined up, the more they overlap.
fn Pair.best_overlap(self, axis: Axis, ranges: Ranges) -> Offset {
  (least, greatest) = (ranges.least(axis, @lower, @upper), ranges.greatest(axis, @lower, @upper))
  @overlap(axis, max(least, min(0, greatest)))
}

fn Pair.tried_area(self, ranges: Ranges) -> Int {
  @tried_overlap(:x, ranges) * @tried_overlap(:y, ranges)
}

fn Pair.best_area(self, ranges: Ranges) -> Int {
  @best_overlap(:x, ranges) * @best_overlap(:y, ranges)
}

// One is to the left of the other, to its right, in front of it or behind it.
fn Pair.ways_to_part(self, ranges: Ranges) -> List<Ranges> {
  var ways = List<Ranges>()
  for axis in Axis.all {
    if ranges.limited(axis, @lower, @upper, -axis.side(@upper_size)) is some(way) { ways.push(way) }
    if ranges.limited(axis, @upper, @lower, -axis.side(@lower_size)) is some(way) { ways.push(way) }
  }

  ways
}

// A game that's off the floor, paired with each that it may rest on.
type Perch { needed_area: Int, supports: List<Pair> }
  claim 0 <= @needed_area <= max_millimeters * max_millimeters and @supports.size <= max_games

// Drops the distances at which the game couldn't be steady. Returns false if there are no others.
fn Perch.narrow(self, edit ranges: Ranges) -> Bool {
  spare_area = @supports.sum(pair => pair.best_area(ranges)) - @needed_area
  if spare_area < 0 { return false }

  before = ranges
  for pair in @supports {
    // This is what it has to hold up, even if the others do their best.
    own_share = pair.best_area(before) - spare_area
    if own_share <= 0 { continue }
    for axis in Axis.all {
      length = own_share.ceil_div(pair.best_overlap(axis.other(), before))
      if not ranges.limit(axis, pair.lower, pair.upper, axis.side(pair.lower_size) - length)
          or not ranges.limit(axis, pair.upper, pair.lower, axis.side(pair.upper_size) - length) {
        return false
      }
    }
  }

  true
}

fn narrow_all(perches: [Perch], edit ranges: Ranges) -> Bool {
  for perch in perches {
    if not perch.narrow(edit ranges) { return false }
  }

  true
}

fn Perch.is_steady(self, ranges: Ranges) -> Bool {
  @supports.sum(pair => pair.tried_area(ranges)) >= @needed_area
}

// Halves the range in which the game has the most support to gain. The better half is last.
fn Perch.ways_to_steady(self, ranges: Ranges) -> List<Ranges> {
  var best: (Pair, Axis)? = none, best_gain = 0
  for pair in @supports {
    for axis in Axis.all {
      gain = (pair.best_overlap(axis, ranges) - pair.tried_overlap(axis, ranges))
        * pair.best_overlap(axis.other(), ranges)
      if gain > best_gain { (best, best_gain) = ((pair, axis), gain) }
    }
  }

  (pair, axis) = best else return []
  Pair { lower, upper, .. } = pair
  middle = (ranges.least(axis, lower, upper) + ranges.greatest(axis, lower, upper)).floor_div(2)
  near = ranges.limited(axis, lower, upper, middle)
  far = ranges.limited(axis, upper, lower, -middle - 1)
  (if middle < 0 { [near, far] } else { [far, near] }).filter_map(half => half)
}

// Returns how far each game is from the left and from the front, or none if there's no way or the
// budget runs out. The pile has to be listed from the bottom up.
fn positions(pile: [Stacked], room: Extent, edit budget: Budget) -> List<(Distance, Distance)>? {
  proved require pile.size <= max_games
  claim if result is some(found) { found.size == pile.size }
  claim budget.steps <= old budget.steps

  // Rivals may not overlap when they're seen from above.
  var start = Ranges.new(), rivals = List<Pair>(), perches = List<Perch>()
  for upper, game in pile {
    for axis in Axis.all {
      if not start.limit(axis, upper, corner, 0)
          or not start.limit(axis, corner, upper, axis.side(room) - axis.side(game.size)) {
        return none
      }
    }

    var supports = List<Pair>()
    for lower, other in pile[..upper] {
      pair = Pair { lower, upper, lower_size: other.size, upper_size: game.size }
      if game.supports[lower] {
        supports.push(pair)
      } else if other.top() >= game.z {
        rivals.push(pair)
      }
    }

    if game.z > 0 {
      perches.push(Perch { needed_area: game.size.steady_area(), supports })
    }
  }

  var open: List<Ranges> = [start]
  while not budget.is_spent() {
    decreases budget.steps

    budget.spend(steps_to_try_ranges)
    var ranges = try open.pop()
    if not narrow_all(perches, edit ranges) { continue }
    if rivals.first_where(pair => pair.tried_area(ranges) > 0) is some(clash) {
      open.append(clash.ways_to_part(ranges))
    } else if perches.first_where(perch => not perch.is_steady(ranges)) is some(wobble) {
      open.append(wobble.ways_to_steady(ranges))
    } else {
      return List.filled_by(
        pile.size,
        step => (ranges.least(:x, corner, step), ranges.least(:y, corner, step)),
      )
    }
  }

  none
}

// Each game of the pile is a different piece, in one of its sizes.
spec fn is_pile_of(pile: [Stacked], pieces: [Piece]) -> Bool {
  pile.size <= pieces.size <= max_games and every step in 0..pile.size {
    pile[step].item < pieces.size
      and pieces[pile[step].item].sizes.has(pile[step].size)
      and every earlier in 0..step { pile[earlier].item != pile[step].item }
  }
}

// Slides a pile's games into place, and packs them there unless that would crush one.
fn lay_out(pile: [Stacked], pieces: [Piece], carton: Carton, edit budget: Budget) -> Layout? {
  proved require is_pile_of(pile, pieces)
  claim if result is some(layout) {
    layout.carton == carton and layout.draws_from(games_of(pieces))
  }

  claim budget.steps <= old budget.steps

  corners = try positions(pile, carton.room(), edit budget)
  var layout = Layout.new(carton)
  for step, stacked in pile {
    invariant layout.items() == pile[..step].map(each => each.item)

    (game, (x, y)) = (pieces[stacked.item].game, corners[step])
    block = try layout.spot_at(x, y, stacked.size, game.grams)
    layout.add(stacked.item, game, block, edit budget)
  }

  layout
}

// The height of a game that rests on just these games of a pile, if their tops are level.
fn height_on(supports: [Bool; max_games], pile: [Stacked]) -> Offset? {
  proved require pile.size <= max_games

  var z = 0
  for step, stacked in pile {
    if not supports[step] { continue }
    if z != 0 and z != stacked.top() { return none }
    z = stacked.top()
  }

  Offset.of(z)
}

// Tries each remaining game next, in each orientation, on the floor and on each set of the others.
// allow(deep-input): each level stacks one more of at most four games.
fn try_every_pile(
  pile: [Stacked],
  pieces: [Piece],
  carton: Carton,
  edit budget: Budget,
) -> Layout? {
  proved require is_pile_of(pile, pieces), pile.size < pieces.size
  claim if result is some(layout) {
    layout.carton == carton and layout.draws_from(games_of(pieces))
  }

  claim budget.steps <= old budget.steps
  claim terminates
  decreases pieces.size - pile.size

  room = carton.room()
  for set in 0..1 << pile.size {
    var supports = [false; max_games]
    for step in 0..pile.size { supports[step] = (set >> step) & 1 == 1 }
    z = height_on(supports, pile) else continue
    for item, piece in pieces {
      // So that no pile is tried twice, the lower games go first, and then the earlier ones.
      if pile.last() is some(last) and (z, item) < (last.z, last.item) { continue }
      if not may_go_next(item, pieces, other => pile.any(each => each.item == other)) { continue }

      for size in piece.sizes {
        if budget.is_spent() { return none }
        budget.spend(steps_to_stack_a_game)
        next = Stacked { item, size, z, supports }
        if not next.might_join(pile, room) { continue }

        larger = pile + [next]
        layout = lay_out(larger, pieces, carton, edit budget) else continue
        if larger.size == pieces.size { return layout }
        if try_every_pile(larger, pieces, carton, edit budget) is some(finished) { return finished }
      }
    }
  }

  none
}

// Given the budget, it finds an arrangement whenever there is one.
pub fn try_every_millimeter(pieces: [Piece], carton: Carton, edit budget: Budget) -> Layout? {
  proved require 0 < pieces.size <= max_games
  claim if result is some(layout) {
    layout.carton == carton and layout.draws_from(games_of(pieces))
  }

  try_every_pile([], pieces, carton, edit budget)
}
