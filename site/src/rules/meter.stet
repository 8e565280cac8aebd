// From turns of the dial to water and money.
import ./amount { Amount }
import ./diagnosis { Bounds }
import ./rates { flow_per_daily_turn }
import ./scale { Scale }

const shortest_all_clear_ms = 60_000
const longest_all_clear_ms = 30 * 60_000

// Customers don't think in cubic feet, so those are reported as gallons. The all clear may leave
// `most_unseen` a day, in the unit that's shown.
pub table Unit | label: Str   | shown_as: Str | shown_per_million: Int | most_unseen: Int {
  gallons      | "gallons"    | "gal"         | 1_000_000              | 10
  cubic_feet   | "cubic feet" | "gal"         | 7_480_519              | 10
  liters       | "liters"     | "L"           | 1_000_000              | 40
}

pub type Volume = Decimal(2) where it > 0, "Enter an amount above zero."
pub type Price = Decimal(2) where it >= 0, "A price can't be negative."

// `price` is for a thousand gallons, or a thousand liters.
pub data Meter {
  per_turn: Volume = 1,
  unit: Unit = :gallons,
  price: Price? = none,
  currency: Text = "$",
}

pub fn Meter.daily_volume(self, flow: Int) -> Amount {
  Amount(flow, flow_per_daily_turn)
    .times(@per_turn.units, 100)
    .times(@unit.shown_per_million, 1_000_000)
}

pub fn Meter.daily_cost(self, flow: Int) -> Amount? {
  @daily_volume(flow).times((try @price).units, 100 * 1000)
}

// Returns how long the dial has to stand still before the property is given the all clear.
pub fn Meter.all_clear_ms(self, scale: Scale) -> Int {
  claim every ms: Int { (ms >= result) == @gives_all_clear(scale, ms) }

  // The report's ceiling is a whole flow, so this is the largest that's within the limit.
  allowed = @unit.most_unseen * flow_per_daily_turn * 100 * 1_000_000 / @unit.shown_per_million
  flow = allowed / @per_turn.units
  if flow == 0 { return longest_all_clear_ms }
  rates.time_to_limit(flow, scale).clamp(shortest_all_clear_ms, longest_all_clear_ms)
}

// It takes a minute, and either half an hour or an unseen loss of at most 10 gallons or 40 liters.
pub spec fn Meter.gives_all_clear(self, scale: Scale, ms: Int) -> Bool {
  if ms < 60_000 { return false }

  // This is in hundred-thousandths of the meter's unit a day.
  unseen = rates.unseen_flow(scale, ms) * @per_turn.units
  ms >= 1_800_000 or match @unit {
    :gallons => unseen <= 10 * 100_000
    :cubic_feet => unseen * 7_480_519 <= 10 * 100_000 * 1_000_000
    :liters => unseen <= 40 * 100_000
  }
}

// A lower bound takes `:floor` and an upper one `:ceiling`, so that neither claims too much.
pub fn Meter.describe_flow(self, flow: Int, rounding: Round) -> Text {
  "{@daily_volume(flow).figure(rounding)} {@unit.shown_as} a day"
}

pub fn Meter.describe_loss(self, loss: Bounds) -> Text {
  most = loss.most else {
    if loss.least <= 0 { return "not measured" }
    return "at least {@describe_flow(loss.least, :floor)}"
  }

  if loss.least <= 0 { return "up to {@describe_flow(most, :ceiling)}" }
  "{@daily_volume(loss.least).figure(:floor)} to {@describe_flow(most, :ceiling)}"
}
