// What the shop sells, packs in and pays for delivery, as its shop file lists it.

import json { Json }
import settings
import ./geometry { Extent, Offset }
import ./rules

pub const max_code_size = 40

// The plan for this many games fits in a datagram, however they're packed.
pub const max_order_size = 100

// The dearest that a carton or a rate may be.
pub const max_cents = 100_000_000

// Codes are single words in a request, where `*` introduces a quantity.
pub fn is_code(word: [u8]) -> Bool {
  1 <= word.size <= max_code_size and word.all(byte => byte is '!'..='~' and byte != '*')
}

pub type Code = Text where is_code(it), "must be 1 to 40 ASCII characters, with no space or *"
pub type Grams = Int where 0 <= it <= 1_000_000
pub type Cents = Int where 0 <= it <= max_cents

pub data Game {
  code: Code,
  size: Extent,  // as it lies with its lid up
  grams: Grams,
  max_load_grams: Grams,  // the most that may be stacked on it
  must_lie_flat: Bool,
}

// The game with each of its three edges upright, beginning with the way that it lies flat.
fn Game.poses(self) -> [Extent; 3] {
  Extent { length, width, height } = @size
  [
    @size,
    Extent { length, width: height, height: width },
    Extent { length: height, width, height: length },
  ]
}

// The ways that the game may be set down, each listed once, with the lowest first.
pub fn Game.orientations(self) -> List<Extent> {
  claim every size: Extent { result.has(size) == rules.is_allowed_pose(self, size) }

  var orientations = List<Extent>()
  for pose in @poses().first_items(if @must_lie_flat { 1 } else { 3 }) {
    orientations.push_unique(pose)
    orientations.push_unique(pose.turned())
  }

  orientations.sorted_by(size => size.height)
}

// Whether it fits in this space on its own, in a way that it may be set down.
pub fn Game.fits_in(self, space: Extent) -> Bool {
  claim result == any size: Extent { rules.is_allowed_pose(self, size) and size.fits_in(space) }

  if @must_lie_flat { return @size.fits_upright_in(space) }
  @poses().any(pose => pose.fits_upright_in(space))
}

pub data Carton {
  code: Code,
  inside: Extent,
  outside: Extent,
  padding: Offset,   // how thick it is, on each of the six sides
  grams: Grams,      // empty, but with its padding
  max_grams: Grams,  // packed
  cents: Cents,      // with its padding
}
  where inside.fits_in(outside), "its inside can't be larger than its outside",
    2 * padding < min(inside.length, min(inside.width, inside.height)), "its padding leaves no room"

// The space that the padding leaves for games.
pub fn Carton.room(self) -> Extent {
  Extent {
    length: @inside.length - 2 * @padding,
    width: @inside.width - 2 * @padding,
    height: @inside.height - 2 * @padding,
  }
}

// One line of a carrier's price list, such as a weight band or a size of locker.
pub data Rate { code: Code, max_size: Extent, max_grams: Grams, cents: Cents }

pub data Method { code: Code, rates: List<Rate> }

// An order has one entry in `games` for each copy.
pub data Order { method: Method, games: List<Game> }

pub type Shop {
  pub readonly games: Map<Text, Game>,
  pub readonly methods: Map<Text, Method>,
  pub readonly cartons: List<Carton>,
}
  claim every code, game in @games { game.code == code }
  claim every code, method in @methods { method.code == code }

pub data ShopFile is Json { games: List<Game>, cartons: List<Carton>, methods: List<Method> }

pub data RepeatedCode { code: Text }

RepeatedCode is Shown {
  fn text(self) -> LogLine { "the shop file lists {@code} twice" }
}

fn reject_repeats(codes: [Text]) {
  var seen = Set<Text>()
  for code in codes {
    if not seen.add(code) { fail RepeatedCode { code } }
  }
}

pub fn Shop.new(file: ShopFile) -> Shop {
  claim if succeeds {
    result.cartons == file.cartons
      and (every _, game in result.games { file.games.has(game) })
      and (every _, method in result.methods { file.methods.has(method) })
      and (every game in file.games { result.games.has(game.code) })
      and every method in file.methods { result.methods.has(method.code) }
  }

  reject_repeats(file.games.map(game => game.code))
  reject_repeats(file.cartons.map(carton => carton.code))
  reject_repeats(file.methods.map(method => method.code))
  for method in file.methods { reject_repeats(method.rates.map(rate => rate.code)) }

  Shop {
    games: Map.of(file.games, game => (game.code, game)),
    methods: Map.of(file.methods, method => (method.code, method)),
    cartons: file.cartons,
  }
}

pub fn load(path: Path) -> Shop { Shop.new(settings.json_file<ShopFile>(path)) }

pub fn Shop.game(self, code: Str) -> Game? { @games.get(code) }

pub fn Shop.method(self, code: Str) -> Method? { @methods.get(code) }
