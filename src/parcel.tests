import ./geometry { Extent }

const carton = Carton {
  code: "C",
  inside: Extent { length: 90, width: 40, height: 20 },
  outside: Extent { length: 100, width: 50, height: 30 },
  padding: 5,
  grams: 100,
  max_grams: 1000,
  cents: 7,
}

fn is_taken(length: Int, width: Int, height: Int, max_grams: Int, contents_grams: Int) -> Bool {
  rate = Rate { code: "R", max_size: Extent { length, width, height }, max_grams, cents: 1 }
  cheapest_rate(Method { code: "M", rates: [rate] }, carton, contents_grams) is not none
}

test "a carton may be turned to fit a locker, but not tipped over" {
  expect is_taken(100, 50, 30, 500, 1) and is_taken(50, 100, 30, 500, 1)
  expect not is_taken(100, 30, 50, 500, 1)
  expect not is_taken(99, 50, 30, 500, 1)
}

test "the carton's own weight counts toward both limits" {
  expect is_taken(100, 50, 30, 500, 400) and not is_taken(100, 50, 30, 500, 401)
  expect is_taken(100, 50, 30, 5000, 900) and not is_taken(100, 50, 30, 5000, 901)
}
