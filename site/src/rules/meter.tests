// That's 20 seconds a turn.
const flow = 4_320_000

test "the waste follows the size of the dial" {
  expect Meter {}.describe_flow(flow, :half_up) == "4,320 gal a day"
  expect Meter { per_turn: 0.1, unit: :liters }.describe_flow(flow, :half_up) == "432 L a day"
  expect Meter { per_turn: 0.01, unit: :cubic_feet }.describe_flow(flow, :half_up)
    == "323 gal a day"
}

test "the price is for a thousand gallons" {
  expect Meter { price: 12.50 }.daily_cost(flow)?.money(each(:floor, :ceiling)) == "54"
  expect Meter {}.daily_cost(flow) is none
}

test "a loss is described by the bounds that it has" {
  expect Meter {}.describe_loss(Bounds {}) == "not measured"
  expect Meter {}.describe_loss(Bounds { least: 2500 }) == "at least 2.5 gal a day"
  expect Meter {}.describe_loss(Bounds { most: 250 }) == "up to 0.25 gal a day"
  expect Meter {}.describe_loss(Bounds { least: 9960, most: 12_400 }) == "9 to 13 gal a day"
}

test "a bound that's exact in its last digit isn't widened" {
  expect Meter {}.describe_loss(Bounds { least: 290, most: 1100 }) == "0.29 to 1.1 gal a day"
  expect Meter { per_turn: 0.1 }.describe_loss(Bounds { least: 3, most: 700 })
    == "0.0003 to 0.07 gal a day"
}

test "a ceiling is never cut short, however small or large the dial" {
  expect Meter { per_turn: 0.01 }.describe_loss(Bounds { most: 1 }) == "up to 0.0001 gal a day"
  expect Meter { per_turn: 10_000_000_000_000_000 }.describe_loss(Bounds { most: flow })
    == "up to 43200000000000000000 gal a day"
}
