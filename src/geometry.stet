// Boxes and where they stand, in whole millimeters.

import json { Json }

pub const max_millimeters = 10_000

pub type Length = Int where 1 <= it <= max_millimeters

// Length runs from left to right, width from front to back, and height from the bottom up.
pub data Extent is Json { length: Length, width: Length, height: Length }

pub Extent is Shown {
  fn text(self) -> Text { "{@length}x{@width}x{@height}" }
}
