// From turns of the dial to water and money.
import ./diagnosis { Bounds }
import ./rates { flow_per_daily_turn }

// Customers don't think in cubic feet, so those are reported as gallons.
pub table Unit | label: Str   | shown_as: Str | shown_per_unit: F64 {
  gallons      | "gallons"    | "gal"         | 1.0
  cubic_feet   | "cubic feet" | "gal"         | 7.480519
  liters       | "liters"     | "L"           | 1.0
}

pub type Volume = Decimal(2) where it > 0, "Enter an amount above zero."
pub type Price = Decimal(2) where it >= 0, "A price can't be negative."

// `price` is for a thousand gallons, or a thousand liters.
pub data Meter {
  per_turn: Volume = 1,
  unit: Unit = :gallons,
  price: Price? = none,
  currency: Text = "$",
}

pub fn Meter.daily_volume(self, flow: Int) -> F64 {
  F64(flow) / F64(flow_per_daily_turn) * F64(@per_turn.units) / 100.0 * @unit.shown_per_unit
}

pub fn Meter.daily_cost(self, flow: Int) -> F64? {
  @daily_volume(flow) / 1000.0 * F64((try @price).units) / 100.0
}

pub fn Meter.describe_flow(self, flow: Int) -> Text {
  "{figure(@daily_volume(flow))} {@unit.shown_as} a day"
}

pub fn Meter.describe_loss(self, loss: Bounds) -> Text {
  most = loss.most else {
    return if loss.least > 0 { "at least {@describe_flow(loss.least)}" } else { "not measured" }
  }

  if loss.least <= 0 { return "up to {@describe_flow(most)}" }
  "{figure(@daily_volume(loss.least))} to {@describe_flow(most)}"
}

// A hand-timed dial is good for two or three digits, so small amounts get decimals and large don't.
pub fn figure(amount: F64) -> Text {
  if amount == 0.0 or amount >= 9.95 {
    return amount.round().to_int_clamped(0, Int.max_value()).with_commas()
  }

  amount.to_fixed(if amount >= 0.995 { 1 } else if amount >= 0.0095 { 2 } else { 4 })
}

pub fn seconds(ms: Int) -> Text {
  if ms >= 600_000 { "{ms / 60_000} min" } else { "{(F64(ms) / 1000.0).to_fixed(1)} s" }
}
