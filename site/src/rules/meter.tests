// That's 20 seconds a turn.
const flow = 4_320_000

test "the waste follows the size of the dial" {
  expect Meter {}.describe_flow(flow) == "4,320 gal a day"
  expect Meter { per_turn: 0.1, unit: :liters }.describe_flow(flow) == "432 L a day"
  expect Meter { per_turn: 0.01, unit: :cubic_feet }.describe_flow(flow) == "323 gal a day"
}

test "the price is for a thousand gallons" {
  expect Meter { price: 12.50 }.daily_cost(flow) == 54.0
  expect Meter {}.daily_cost(flow) is none
}

test "a loss is described by the bounds that it has" {
  expect Meter {}.describe_loss(Bounds {}) == "not measured"
  expect Meter {}.describe_loss(Bounds { least: 2500 }) == "at least 2.5 gal a day"
  expect Meter {}.describe_loss(Bounds { most: 250 }) == "up to 0.25 gal a day"
  expect Meter {}.describe_loss(Bounds { least: 9960, most: 12_400 }) == "10 to 12 gal a day"
}
