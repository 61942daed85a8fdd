// The sample shop's file, and parts for made-up shops. Both the tests and the scripts use these.
import json
import random
import /src/geometry { Extent }
import /src/shop { Carton, Method, Rate, ShopFile }

pub const shop_json: [u8] = embed "../../shop.json"

pub fn sample_file() -> ShopFile { json.decode_strict<ShopFile>(shop_json) }

pub fn any_extent(edit rng: random.Rng, low: Int, high: Int) -> Extent {
  Extent {
    length: rng.between(low, high),
    width: rng.between(low, high),
    height: rng.between(low, high),
  }
}

// A method with one rate, which takes this carton however it's packed.
pub fn method_for(carton: Carton) -> Method {
  rate = Rate { code: "R", max_size: carton.outside, max_grams: carton.max_grams, cents: 1 }
  Method { code: "M", rates: [rate] }
}
