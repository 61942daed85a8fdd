// A carton that's being packed. Each game is lowered straight down until it lands, so games never
// overlap, and the order that they were added in is one that a packer can follow.

part proofs/layout

import ./budget { Budget }
import ./geometry { Block, Extent, max_millimeters }
import ./parcel { Placement }
import ./rules
import ./shop { Carton, Game, max_order_size }

// The least that `spots` spends on each distance from the left. An empty carton has just one.
pub const steps_to_try_a_strip = 20

const steps_to_add_a_game = 20

// `item` is the game's position in the list that's being packed. `spare_grams` is how much more it
// may carry itself, and `safe_grams` also allows for the games beneath it.
type Placed { item: Size, block: Block, spare_grams: Int, safe_grams: Int }

// `carton` and `packed` are only for the claims, so they cost nothing to copy.
pub type Layout {
  padding: Int,
  room: Extent,
  placed: List<Placed> = [],
  pub readonly carton: ProofOnly<Carton>,
  pub readonly packed: ProofOnly<List<Placement>> = proof_only([]),
}
  claim rules.is_safe_packing(@packed, @carton)
  claim @padding == @carton.padding and @room == @carton.room()
  claim describes(@placed, @packed) and has_safe_grams(@placed)
  // These bounds are loose, and only show that nothing can overflow.
  claim @placed.size <= max_order_size
    and every each in @placed { each.spare_grams >= -1_000_000 * @placed.size }

// Each entry has its game's block, and spares no more than that game can still carry.
spec fn describes(placed: [Placed], packed: [Placement]) -> Bool {
  placed.size == packed.size and every step in 0..placed.size {
    placed[step].block == packed[step].block
      and placed[step].spare_grams + load_on(packed, step) <= packed[step].game.max_load_grams
  }
}

spec fn load_on(packed: [Placement], step: Int) -> Int {
  require 0 <= step < packed.size

  rules.pile_on(packed[step].block, packed[step + 1..]).sum(each => each.game.grams)
}

spec fn has_safe_grams(placed: [Placed]) -> Bool {
  every upper in 0..placed.size {
    placed[upper].safe_grams <= placed[upper].spare_grams and every lower in 0..upper {
      if rules.supports(placed[lower].block, placed[upper].block) {
        placed[upper].safe_grams <= placed[lower].safe_grams
      }
    }
  }
}

// Whether a game of this weight can be lowered to `block` and stay there, as far as `others` go.
spec fn can_land(block: Block, grams: Int, others: [Placed], padding: Int) -> Bool {
  every other in others {
    (not rules.is_in_line(other.block, block) or other.block.z + other.block.size.height <= block.z)
      and (not rules.supports(other.block, block) or grams <= other.safe_grams)
  }
    and (block.z == padding
      or 4 * others.sum(other => rules.contact_area(other.block, block))
        >= 3 * block.size.length * block.size.width)
}

pub spec fn Layout.is_spot(self, block: Block, grams: Int) -> Bool {
  rules.is_padded(block, @carton) and can_land(block, grams, @placed, @padding)
}

// The position in the list that's being packed of each game that's in, in placing order.
pub spec fn Layout.items(self) -> [Size] { @placed.map(each => each.item) }

// Each game that's in is a different item of this list.
pub spec fn Layout.draws_from(self, games: [Game]) -> Bool {
  are_items_of(games, @items(), @packed)
}

pub spec fn are_items_of(games: [Game], items: [Size], packed: [Placement]) -> Bool {
  items.size == packed.size and every step in 0..items.size {
    items[step] < games.size
      and games[items[step]] == packed[step].game
      and every earlier in 0..step { items[earlier] != items[step] }
  }
}

pub fn Layout.new(carton: Carton) -> Layout {
  claim result.carton == carton and result.packed.is_empty()

  Layout { padding: carton.padding, room: carton.room(), carton: proof_only(carton) }
}

pub fn Layout.has(self, item: Size) -> Bool {
  claim result == @items().has(item)

  @placed.any(each => each.item == item)
}

pub fn Layout.count(self) -> Size { @placed.size }

pub fn Layout.volume(self) -> Int { @placed.sum(each => each.block.size.volume()) }

pub fn Layout.placements(self, games: [Game]) -> List<Placement> {
  proved require @draws_from(games)
  claim result == @packed and rules.places_some_of(games, result)
  claim if result.size == games.size { rules.places_exactly(games, result) }

  proof no_item_counts_twice(games, @items(), @packed)
  @placed.map(each => Placement { game: games[each.item], block: each.block })
}

// Lowers a game into the strip of the carton that holds `neighbors`. Returns where it lands, unless
// it would stick out of the top, rock, or crush something.
fn Layout.land(self, neighbors: [Placed], x: Int, y: Int, size: Extent, grams: Int) -> Block? {
  proved require 0 <= x <= max_millimeters, 0 <= y <= max_millimeters, size.height <= @room.height
  proved require neighbors.size <= max_order_size,
    every other in neighbors { @padding <= other.block.z }
  claim if result is some(block) {
    block == Block { x, y, z: block.z, size }
      and @padding <= block.z <= @padding + @room.height - size.height
      and can_land(block, grams, neighbors, @padding)
  }

  claim if neighbors.is_empty() { result is not none }

  var block = Block { x, y, z: @padding, size }, held_area = 0, is_too_heavy = false
  for at, other in neighbors {
    invariant 0 <= held_area <= at * max_millimeters * max_millimeters
    invariant block.x == x and block.y == y and block.size == size
    invariant @padding <= block.z <= @padding + @room.height - size.height
    invariant every each in neighbors[..at] {
      if rules.is_in_line(each.block, block) { each.block.z + each.block.size.height <= block.z }
    }

    invariant is_too_heavy or every each in neighbors[..at] {
      if rules.supports(each.block, block) { grams <= each.safe_grams }
    }

    invariant held_area == neighbors[..at].sum(each => rules.contact_area(each.block, block))

    area = block.shared_area(other.block)
    top = other.block.top()
    if area == 0 or top < block.z { continue }
    if top + size.height > @padding + @room.height { return none }
    if top > block.z {
      (block.z, held_area, is_too_heavy) = (top, 0, false)
      prove every each in neighbors[..at] { rules.contact_area(each.block, block) == 0 }
      prove neighbors[..at].sum(each => rules.contact_area(each.block, block)) == 0
    }

    prove area == rules.contact_area(other.block, block)
    held_area += area
    if grams > other.safe_grams { is_too_heavy = true }
  }

  if block.z == @padding or (block.is_steady_on(held_area) and not is_too_heavy) {
    block
  } else {
    none
  }
}

// The safe places for a game of this size and weight. Along the length and the width, it tries the
// game against the padding, against another game, and lined up on top of one.
pub fn Layout.spots(self, size: Extent, grams: Int, edit budget: Budget) -> List<Block> {
  claim every spot in result { spot.size == size and @is_spot(spot, grams) }

  claim budget.steps <= old budget.steps

  // An empty carton has a spot for whatever fits in it.
  claim if @packed.is_empty() and size.fits_in(@carton.room()) {
    not result.is_empty() and budget.steps == old budget.steps - steps_to_try_a_strip
  }

  var spots = List<Block>()
  if not size.fits_in(@room) { return spots }
  last_x = @padding + @room.length - size.length
  last_y = @padding + @room.width - size.width

  prove every other in @placed { rules.is_padded(other.block, @carton) }
  var xs: List<Int> = [@padding], ys = List<Int>(), neighbors = List<Placed>()
  xs.reserve(2 * @placed.size)
  ys.reserve(1 + 2 * @placed.size)
  neighbors.reserve(@placed.size)
  for other in @placed {
    invariant not xs.is_empty() and every x in xs { @padding <= x <= last_x }

    for x in [other.block.x, other.block.right()] {
      if x <= last_x { xs.push_unique(x) }
    }
  }

  for done, x in xs {
    invariant if @placed.is_empty() {
      budget.steps == old budget.steps - steps_to_try_a_strip * done
        and (done == 0 or not spots.is_empty())
    }

    invariant every spot in spots { spot.size == size and @is_spot(spot, grams) }

    neighbors.clear()
    ys.clear()
    ys.push(@padding)
    for at, other in @placed {
      invariant ys.size <= 1 + 2 * at and neighbors.size <= at
      invariant neighbors == in_strip(@placed[..at], x, size.length)
      invariant not ys.is_empty() and every y in ys { @padding <= y <= last_y }

      if other.block.right() <= x or x + size.length <= other.block.x { continue }
      neighbors.push(other)
      for y in [other.block.y, other.block.back()] {
        if y <= last_y { ys.push_unique(y) }
      }
    }

    for tried, y in ys {
      invariant if @placed.is_empty() and tried > 0 { not spots.is_empty() }

      if @land(neighbors, x, y, size, grams) is some(block) {
        proof only_the_strip_matters(block, grams, @placed, @padding)
        spots.push(block)
      }
    }

    budget.spend(steps_to_try_a_strip + @placed.size + ys.size * neighbors.size)
  }

  spots
}

// Where a game lands if it's lowered this far from the padding on the left and at the front, if
// that's a safe place.
pub fn Layout.spot_at(self, x: Int, y: Int, size: Extent, grams: Int) -> Block? {
  claim if result is some(spot) { spot.size == size and @is_spot(spot, grams) }

  if not size.fits_in(@room) { return none }
  if not (0 <= x <= @room.length - size.length and 0 <= y <= @room.width - size.width) {
    return none
  }

  @land(@placed, @padding + x, @padding + y, size, grams)
}

pub fn Layout.add(edit self, item: Size, game: Game, block: Block, edit budget: Budget) {
  proved require @count() < max_order_size
  proved require @is_spot(block, game.grams), rules.is_allowed_pose(game, block.size)
  claim @carton == old @carton and @packed == old @packed + [Placement { game, block }]
  claim @items() == old @items() + [item]
  claim budget.steps <= old budget.steps

  proof spot_is_safe(@placed, @packed, @carton, Placement { game, block })
  @packed = proof_only(@packed + [Placement { game, block }])
  limit = game.max_load_grams
  @placed.push(Placed { item, block, spare_grams: limit, safe_grams: limit })
  count = @placed.size
  budget.spend(steps_to_add_a_game + count * count / 2)

  press_down(edit @placed, game.grams, @packed)
  update_safe_grams(edit @placed)
}

// The last game's weight goes down through its supports, and theirs, reaching each just once.
fn press_down(edit placed: List<Placed>, grams: Int, packed: ProofOnly<List<Placement>>) {
  proved require placed.size == packed.size, packed.size > 0
  proved require describes(placed[..placed.size - 1], packed[..packed.size - 1])
  proved require placed[placed.size - 1].block == packed[placed.size - 1].block
  proved require placed[placed.size - 1].spare_grams == packed[placed.size - 1].game.max_load_grams
  proved require grams == packed[placed.size - 1].game.grams
  proved require every each in placed { each.spare_grams >= -1_000_000 * (placed.size - 1) }
  claim every each in placed { each.spare_grams >= -1_000_000 * placed.size }
  claim describes(placed, packed)
  claim placed.map(each => each.item) == (old placed).map(each => each.item)

  count = placed.size
  var is_pressed = List.filled_by(count, index => index == count - 1)
  for upper in reverse 0..count {
    // Each pressed game that has been visited has passed the weight on to all of its supports.
    invariant is_marked_down(packed, is_pressed, upper)
    invariant is_charged(old placed, placed, is_pressed, grams)

    if not is_pressed[upper] { continue }
    for lower in 0..upper {
      invariant is_marked_down(packed, is_pressed, upper + 1)
      invariant every step in 0..lower {
        if rules.supports(packed[step].block, packed[upper].block) { is_pressed[step] }
      }

      if not is_pressed[lower] and placed[upper].block.rests_on(placed[lower].block) {
        is_pressed[lower] = true
        placed[lower].spare_grams -= grams
      }
    }
  }

  proof only_the_marked_are_loaded(packed, is_pressed)
}

fn update_safe_grams(edit placed: List<Placed>) {
  claim has_safe_grams(placed)
  claim placed.size == (old placed).size and every step in 0..placed.size {
    placed[step] == Placed { ..(old placed)[step], safe_grams: placed[step].safe_grams }
  }

  for upper in 0..placed.size {
    invariant has_safe_grams(placed[..upper])

    var safe_grams = placed[upper].spare_grams
    for lower in placed[..upper] {
      if placed[upper].block.rests_on(lower.block) {
        safe_grams = min(safe_grams, lower.safe_grams)
      }
    }

    placed[upper].safe_grams = safe_grams
  }
}
