// A carton that's being packed. Each game is lowered straight down until it lands, so games never
// overlap, and the order that they were added in is one that a packer can follow.

import ./geometry { Block, Extent }
import ./parcel { Placement }
import ./shop { Carton, Game }

// How much more searching may be done. A step is about one comparison of two blocks. Counting steps
// and not time means that an order gets the same plan however busy the machine is.
pub data Budget { steps: Int }

pub fn Budget.spend(edit self, steps: Int) { @steps -= steps }

pub fn Budget.is_spent(self) -> Bool { @steps <= 0 }

// `item` is the game's position in the list that's being packed. `spare_grams` is how much more it
// may carry itself, and `safe_grams` also allows for the games beneath it.
type Placed { item: Size, block: Block, spare_grams: Int, safe_grams: Int }

pub type Layout { padding: Int, room: Extent, placed: List<Placed> = [] }

pub fn Layout.new(carton: Carton) -> Layout {
  Layout { padding: carton.padding, room: carton.room() }
}

pub fn Layout.has(self, item: Size) -> Bool { @placed.any(each => each.item == item) }

pub fn Layout.count(self) -> Size { @placed.size }

pub fn Layout.volume(self) -> Int { @placed.sum(each => each.block.size.volume()) }

pub fn Layout.placements(self, games: [Game]) -> List<Placement> {
  @placed.map(each => Placement { game: games[each.item], block: each.block })
}

// Lowers a game into the strip of the carton that holds `neighbors`. Returns where it lands, unless
// it would stick out of the top, rock, or crush something.
fn Layout.land(self, neighbors: [Placed], x: Int, y: Int, size: Extent, grams: Int) -> Block? {
  var block = Block { x, y, z: @padding, size }, held_area = 0, is_too_heavy = false
  for other in neighbors {
    area = block.shared_area(other.block)
    top = other.block.top()
    if area == 0 or top < block.z { continue }
    if top + size.height > @padding + @room.height { return none }
    if top > block.z { (block.z, held_area, is_too_heavy) = (top, 0, false) }
    held_area += area
    if grams > other.safe_grams { is_too_heavy = true }
  }

  if block.z == @padding or (block.is_steady_on(held_area) and not is_too_heavy) {
    block
  } else {
    none
  }
}

// The safe places for a game of this size and weight. Along the length and the width, it tries the
// game against the padding, against another game, and lined up on top of one.
pub fn Layout.spots(self, size: Extent, grams: Int, edit budget: Budget) -> List<Block> {
  var spots = List<Block>()
  if not size.fits_in(@room) { return spots }
  last_x = @padding + @room.length - size.length
  last_y = @padding + @room.width - size.width

  var xs: List<Int> = [@padding], ys = List<Int>(), neighbors = List<Placed>()
  for other in @placed {
    for x in [other.block.x, other.block.right()] {
      if x <= last_x { xs.push_unique(x) }
    }
  }

  for x in xs {
    neighbors.clear()
    ys.clear()
    ys.push(@padding)
    for other in @placed {
      if other.block.right() <= x or x + size.length <= other.block.x { continue }
      neighbors.push(other)
      for y in [other.block.y, other.block.back()] {
        if y <= last_y { ys.push_unique(y) }
      }
    }

    for y in ys {
      if @land(neighbors, x, y, size, grams) is some(block) { spots.push(block) }
    }

    budget.spend(20 + @placed.size + ys.size * neighbors.size)
  }

  spots
}

// `block` has to be one of the game's `spots`.
pub fn Layout.add(edit self, item: Size, game: Game, block: Block, edit budget: Budget) {
  limit = game.max_load_grams
  @placed.push(Placed { item, block, spare_grams: limit, safe_grams: limit })
  count = @placed.size
  budget.spend(20 + count * count / 2)

  // The weight goes down through the game's supports, and theirs, reaching each just once.
  var is_pressed = List.filled_by(count, index => index == count - 1)
  for upper in reverse 0..count {
    if not is_pressed[upper] { continue }
    for lower in 0..upper {
      if not is_pressed[lower] and @placed[upper].block.rests_on(@placed[lower].block) {
        is_pressed[lower] = true
        @placed[lower].spare_grams -= game.grams
      }
    }
  }

  for upper in 0..count {
    var safe_grams = @placed[upper].spare_grams
    for lower in @placed[..upper] {
      if @placed[upper].block.rests_on(lower.block) {
        safe_grams = min(safe_grams, lower.safe_grams)
      }
    }

    @placed[upper].safe_grams = safe_grams
  }
}
