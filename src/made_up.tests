// Made-up shops. In most, the boxes are only a few millimeters across. That makes ties and exact
// fits common, and lets a model work one cubic millimeter at a time.
import random
import ./geometry { Block, Extent }
import ./shelf { Shelf }
import ./shop { Carton, Game, Method, Order, Rate, ShopFile }
import /test/support/shops { any_extent }

fn any_game(edit rng: random.Rng, number: Int) -> Game {
  Game {
    code: "G{number}",
    size: any_extent(edit rng, 1, 4),
    grams: rng.below(6),
    max_load_grams: rng.below(15),
    must_lie_flat: rng.chance(0.4),
  }
}

fn any_carton(edit rng: random.Rng, number: Int) -> Carton {
  inside = any_extent(edit rng, 3, 9)
  Carton {
    code: "C{number}",
    inside,
    outside: Extent { ..inside, height: inside.height + 1 },
    padding: rng.below(2),
    grams: rng.below(4),
    max_grams: rng.between(5, 50),
    cents: rng.below(5),
  }
}

fn any_rate(edit rng: random.Rng, number: Int) -> Rate {
  Rate {
    code: "R{number}",
    max_size: any_extent(edit rng, 6, 10),
    max_grams: rng.between(5, 50),
    cents: rng.below(9),
  }
}

pub fn any_order(seed: u32) -> (List<Carton>, Order) {
  var rng = random.new(seed)
  range = List.filled_by(rng.between(1, 6), number => any_game(edit rng, number))
  rates = List.filled_by(rng.between(1, 4), number => any_rate(edit rng, number))
  games = List.filled_by(rng.between(1, 16), _ => range[rng.below(range.size)])
  cartons = List.filled_by(rng.between(1, 5), number => any_carton(edit rng, number))
  (cartons, Order { method: Method { code: "M", rates }, games })
}

pub fn any_shop(edit rng: random.Rng) -> ShopFile {
  ShopFile {
    games: List.filled_by(rng.between(1, 12), number => any_game(edit rng, number)),
    cartons: List.filled_by(rng.between(2, 6), number => any_carton(edit rng, number)),
    methods: List.filled_by(2, method => Method {
      code: "M{method}",
      rates: List.filled_by(rng.between(1, 4), number => any_rate(edit rng, number)),
    }),
  }
}

// Piles up large and small games of real sizes, each lined up on those before it. Returns them,
// with the smallest carton that holds the pile.
pub fn any_pile(count: Int, edit rng: random.Rng) -> (List<Game>, Carton) {
  var blocks = List<Block>()
  while blocks.size < count {
    size = if rng.chance(0.5) {
      any_extent(edit rng, 150, 400)
    } else {
      any_extent(edit rng, 30, 150)
    }

    xs = [0] + blocks.flat_map(other => [Int(other.x), other.right()])
    ys = [0] + blocks.flat_map(other => [Int(other.y), other.back()])
    var block = Block { x: xs[rng.below(xs.size)], y: ys[rng.below(ys.size)], z: 0, size }
    block.z = landing(block, blocks)
    if stays(block, blocks) { blocks.push(block) }
  }

  boxed(blocks)
}

// Piles games at any millimeter of a floor. Then it nudges them, and stretches the upper ones,
// until they're jammed by the walls, by each other and by how far they may overhang. Many are of
// one height, so that others can bridge them.
pub fn any_jammed_pile(count: Int, edit rng: random.Rng) -> (List<Game>, Carton) {
  (length, width) = (rng.between(250, 450), rng.between(250, 450))
  var blocks = List<Block>()
  while blocks.size < count {
    is_low = blocks.is_empty() or rng.chance(0.02)
    base = if is_low { any_extent(edit rng, 100, 250) } else { any_extent(edit rng, 30, 60) }
    size = Extent { ..base, height: if rng.chance(0.8) { 40 } else { 80 } }
    (x, y) = (rng.between(0, length - size.length), rng.between(0, width - size.width))
    var block = Block { x, y, z: 0, size }
    block.z = landing(block, blocks)
    if stays(block, blocks) and is_low == (block.z == 0) { blocks.push(block) }
  }

  for _ in 0..2000 {
    var moved = copy blocks
    edit block = moved[rng.below(count)]
    (shift, stretch) = (rng.between(-9, 9), if block.z == 0 { 0 } else { rng.below(9) })
    if rng.chance(0.5) {
      (block.x, block.size.length) = (max(block.x + shift, 0), block.size.length + stretch)
    } else {
      (block.y, block.size.width) = (max(block.y + shift, 0), block.size.width + stretch)
    }

    if block.right() > length or block.back() > width { continue }
    if not List.filled_by(count, at => stays(moved[at], moved[..at])).has(false) { blocks = moved }
  }

  left = blocks.map(block => block.x).min() else 0
  front = blocks.map(block => block.y).min() else 0
  boxed(blocks.map(block => Block { ..block, x: block.x - left, y: block.y - front }))
}

fn landing(block: Block, earlier: [Block]) -> Int {
  earlier.filter(other => block.shared_area(other) > 0).map(other => other.top()).max() else 0
}

fn stays(block: Block, earlier: [Block]) -> Bool {
  block.z == landing(block, earlier)
    and (block.z == 0 or block.is_steady_on(earlier.sum(other => block.area_on(other))))
}

fn boxed(blocks: [Block]) -> (List<Game>, Carton) {
  var inside = Extent { length: 1, width: 1, height: 1 }, games = List<Game>()
  for number, block in blocks {
    inside = Extent {
      length: max(inside.length, block.right()),
      width: max(inside.width, block.back()),
      height: max(inside.height, block.top()),
    }

    // It can carry the games that are higher up, and no more.
    max_load_grams = 100 * blocks.count(other => other.z >= block.top())
    games.push(Game {
      code: "G{number}",
      size: block.size,
      grams: 100,
      max_load_grams,
      must_lie_flat: false,
    })
  }

  (
    games,
    Carton { code: "C", inside, outside: inside, padding: 0, grams: 0, max_grams: 9000, cents: 1 },
  )
}

// Most of the cartons are counted, and small counts are the commonest.
pub fn any_shelf(cartons: [Carton], most: Int, edit rng: random.Rng) -> Shelf {
  var shelf = Shelf {}
  for carton in cartons {
    if rng.chance(0.8) {
      shelf.counts[carton.code] = rng.between(0, rng.between(1, most))
    }
  }

  shelf
}
