// Boxes and where they stand, in whole millimeters.

import json { Json }
import ./rules

pub const max_millimeters = 10_000

pub type Length = Int where 1 <= it <= max_millimeters

// Length runs from left to right, width from front to back, and height from the bottom up.
pub data Extent is Json { length: Length, width: Length, height: Length }

pub Extent is Shown {
  fn text(self) -> Text { "{@length}x{@width}x{@height}" }
}

pub fn Extent.volume(self) -> Int { @length * @width * @height }

// The same box after a quarter turn on the table.
pub fn Extent.turned(self) -> Extent { Extent { length: @width, width: @length, height: @height } }

pub fn Extent.fits_in(self, space: Extent) -> Bool {
  @length <= space.length and @width <= space.width and @height <= space.height
}

// It may be turned, but not tipped over.
pub fn Extent.fits_upright_in(self, space: Extent) -> Bool {
  @fits_in(space) or @turned().fits_in(space)
}

pub type Offset = Int where 0 <= it <= max_millimeters

// A box whose left, front, bottom corner is at (x, y, z).
pub data Block { x: Offset, y: Offset, z: Offset, size: Extent }

pub fn Block.right(self) -> Int { @x + @size.length }

pub fn Block.back(self) -> Int { @y + @size.width }

pub fn Block.top(self) -> Int { @z + @size.height }

// The area that the two have in common when they're seen from above.
pub fn Block.shared_area(self, other: Block) -> Int {
  length = min(@right(), other.right()) - max(@x, other.x)
  width = min(@back(), other.back()) - max(@y, other.y)
  if length > 0 and width > 0 { length * width } else { 0 }
}

// How much of this block's base touches the top of `lower`.
pub fn Block.area_on(self, lower: Block) -> Int {
  claim result == rules.contact_area(lower, self)

  if @z == lower.top() { @shared_area(lower) } else { 0 }
}

pub fn Block.rests_on(self, lower: Block) -> Bool {
  claim result == rules.supports(lower, self)

  @area_on(lower) > 0
}

// A box needs three quarters of its base held up, so that it doesn't rock or lose a corner.
pub fn Block.is_steady_on(self, held_area: Int) -> Bool {
  4 * held_area >= 3 * @size.length * @size.width
}

// The least area that a box of this size is steady on.
pub fn Extent.steady_area(self) -> Int {
  spec block = Block { x: 0, y: 0, z: 0, size: self }
  claim block.is_steady_on(result) and not block.is_steady_on(result - 1)

  (3 * @length * @width).ceil_div(4)
}
