// What the shop sells, as its shop file lists it.

import json { Json }
import settings
import ./geometry { Extent }

pub const max_code_size = 40

// Codes are single words in a request, where `*` introduces a quantity.
pub fn is_code(word: [u8]) -> Bool {
  1 <= word.size <= max_code_size and word.all(byte => byte is '!'..='~' and byte != '*')
}

pub type Code = Text where is_code(it), "must be 1 to 40 ASCII characters, with no space or *"
pub type Grams = Int where 0 <= it <= 1_000_000

pub data Game {
  code: Code,
  size: Extent,  // as it lies with its lid up
  grams: Grams,
  max_load_grams: Grams,  // the most that may be stacked on it
  must_lie_flat: Bool,
}

// An order has one entry in `games` for each copy.
pub data Order { games: List<Game> }

pub type Shop { games: Map<Text, Game> }

pub data ShopFile is Json { games: List<Game> }

pub data RepeatedCode { code: Text }

RepeatedCode is Shown {
  fn text(self) -> LogLine { "the shop file lists {@code} twice" }
}

fn reject_repeats(codes: [Text]) {
  var seen = Set<Text>()
  for code in codes {
    if not seen.add(code) { fail RepeatedCode { code } }
  }
}

pub fn Shop.new(file: ShopFile) -> Shop {
  reject_repeats(file.games.map(game => game.code))
  Shop { games: Map.of(file.games, game => (game.code, game)) }
}

pub fn load(path: Path) -> Shop { Shop.new(settings.json_file<ShopFile>(path)) }

pub fn Shop.game(self, code: Str) -> Game? { @games.get(code) }
