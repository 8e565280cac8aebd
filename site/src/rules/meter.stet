// From turns of the dial to water and money.
import ./amount { Amount }
import ./diagnosis { Bounds }
import ./rates { flow_per_daily_turn }

// Customers don't think in cubic feet, so those are reported as gallons.
pub table Unit | label: Str   | shown_as: Str | shown_per_million: Int {
  gallons      | "gallons"    | "gal"         | 1_000_000
  cubic_feet   | "cubic feet" | "gal"         | 7_480_519
  liters       | "liters"     | "L"           | 1_000_000
}

pub type Volume = Decimal(2) where it > 0, "Enter an amount above zero."
pub type Price = Decimal(2) where it >= 0, "A price can't be negative."

// `price` is for a thousand gallons, or a thousand liters.
pub data Meter {
  per_turn: Volume = 1,
  unit: Unit = :gallons,
  price: Price? = none,
  currency: Text = "$",
}

pub fn Meter.daily_volume(self, flow: Int) -> Amount {
  Amount(flow, flow_per_daily_turn)
    .times(@per_turn.units, 100)
    .times(@unit.shown_per_million, 1_000_000)
}

pub fn Meter.daily_cost(self, flow: Int) -> Amount? {
  @daily_volume(flow).times((try @price).units, 100 * 1000)
}

// A lower bound takes `:floor` and an upper one `:ceiling`, so that neither claims too much.
pub fn Meter.describe_flow(self, flow: Int, rounding: Round) -> Text {
  "{@daily_volume(flow).figure(rounding)} {@unit.shown_as} a day"
}

pub fn Meter.describe_loss(self, loss: Bounds) -> Text {
  most = loss.most else {
    if loss.least <= 0 { return "not measured" }
    return "at least {@describe_flow(loss.least, :floor)}"
  }

  if loss.least <= 0 { return "up to {@describe_flow(most, :ceiling)}" }
  "{@daily_volume(loss.least).figure(:floor)} to {@describe_flow(most, :ceiling)}"
}

pub fn seconds(ms: Int) -> Text {
  if ms >= 600_000 { "{ms / 60_000} min" } else { "{(F64(ms) / 1000.0).to_fixed(1)} s" }
}
