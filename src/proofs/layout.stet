// Why a layout stays safe as games are added to it.
part of layout

spec fn in_strip(placed: [Placed], x: Int, length: Int) -> [Placed] {
  placed.filter(each => x < each.block.x + each.block.size.length and each.block.x < x + length)
}

proof fn only_the_strip_matters(block: Block, grams: Int, placed: [Placed], padding: Int) {
  require can_land(block, grams, in_strip(placed, block.x, block.size.length), padding)
  claim can_land(block, grams, placed, padding)
}

// The last game is marked, and each other one that's marked has had its weight taken off.
spec fn is_charged(before: [Placed], after: [Placed], marks: [Bool], grams: Int) -> Bool {
  before.size == after.size == marks.size
    and marks.size > 0
    and marks[marks.size - 1]
    and every step in 0..marks.size {
      after[step].item == before[step].item
        and after[step].block == before[step].block
        and after[step].spare_grams
          == before[step].spare_grams
            - if marks[step] and step < marks.size - 1 { grams } else { 0 }
    }
}

// From step `from` on, the supports of each marked game are marked too.
spec fn is_marked_down(packed: [Placement], marks: [Bool], from: Int) -> Bool {
  marks.size == packed.size and every upper in max(from, 0)..packed.size, lower in 0..upper {
    if marks[upper] and rules.supports(packed[lower].block, packed[upper].block) { marks[lower] }
  }
}

// A marked game's weight never reaches an unmarked one. This is that fact for the part of the
// unmarked game's pile that comes before step `end`.
proof fn marked_rests_on_no_pile(
  packed: [Placement],
  marks: [Bool],
  base: Int,
  end: Int,
  upper: Int,
) {
  require is_marked_down(packed, marks, 0), 0 <= base < end <= upper < packed.size
  require not marks[base], marks[upper]
  claim every other in rules.pile_on(packed[base].block, packed[base + 1..end]) {
    not rules.supports(other.block, packed[upper].block)
  }

  decreases end

  if end > base + 1 {
    marked_rests_on_no_pile(packed, marks, base, end - 1, upper)
    if marks[end - 1] {
      marked_rests_on_no_pile(packed, marks, base, end - 1, end - 1)
    }
  }
}

proof fn only_the_marked_are_loaded(packed: [Placement], marks: [Bool]) {
  require is_marked_down(packed, marks, 0), packed.size > 0, marks[packed.size - 1]
  claim load_on(packed, packed.size - 1) == 0
  claim every step in 0..packed.size - 1 {
    load_on(packed, step)
      <= load_on(packed[..packed.size - 1], step)
        + if marks[step] { packed[packed.size - 1].game.grams } else { 0 }
  } by {
    last = packed.size - 1
    if not marks[step] { marked_rests_on_no_pile(packed, marks, step, last, last) }
  }
}

proof fn spot_is_safe(placed: [Placed], packed: [Placement], carton: Carton, next: Placement) {
  require rules.is_safe_packing(packed, carton), describes(placed, packed), has_safe_grams(placed)
  require rules.is_padded(next.block, carton), rules.is_allowed_pose(next.game, next.block.size)
  require can_land(next.block, next.game.grams, placed, carton.padding)
  claim rules.is_safe_packing(packed + [next], carton)

  all = packed + [next]

  // The games that can take the new one's weight include all that it would press on.
  marks = placed.map(each => next.game.grams <= each.safe_grams) + [true]
  prove is_marked_down(all, marks, 0)  // No game's `safe_grams` exceeds its supports'.
  only_the_marked_are_loaded(all, marks)
  prove rules.is_safe_step(all, carton, packed.size)
  prove every step in 0..packed.size { rules.is_safe_step(all, carton, step) }
}

// Takes the last game out of both lists, and closes the gap in the items.
proof fn no_item_counts_twice(games: [Game], items: [Size], packed: [Placement]) {
  require are_items_of(games, items, packed)
  claim rules.places_some_of(games, packed) and packed.size <= games.size
  claim if packed.size == games.size { rules.places_exactly(games, packed) }
  decreases items.size

  if items.size > 0 {
    last = items.size - 1
    gone = items[last]
    closed_up = items[..last].map(item => Size(if item > gone { item - 1 } else { item }))
    no_item_counts_twice(games.without(gone), closed_up, packed[..last])
  }
}
