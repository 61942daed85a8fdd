// What the tests share.
import json
import ./protocol
import ./shop { Order, Shop, ShopFile }

pub const shop_json: [u8] = embed "../shop.json"

pub fn sample_shop() -> Shop { Shop.new(json.decode_strict<ShopFile>(shop_json)) }

// Reads `METHOD ITEM…` as an order from the sample shop.
pub fn sample_order(words: Str) -> Order {
  request = protocol.read_request("pack 1 {words}") else panic("that's a request")
  request.order(sample_shop())
}
