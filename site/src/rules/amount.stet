// Amounts of water and money, and how they're rounded for print.
import big { Integer }

// It's an exact fraction, since a float's error could carry a bound across its last digit.
pub data Amount { parts: Integer, divisor: Int } where divisor >= 1

pub fn Amount.new(parts: Int, divisor: Int) -> Amount {
  Amount { parts: Integer.from_int(parts), divisor }
}

pub fn Amount.times(self, parts: Int, divisor: Int) -> Amount {
  Amount { parts: @parts.mul_int(parts), divisor: @divisor * divisor }
}

// A hand-timed dial is good for two or three digits, so small amounts get decimals and large don't.
pub fn Amount.figure(self, rounding: Round) -> Text {
  if @parts.is_zero() or @is_at_least(995, 100) { return @to_fixed(0, rounding) }
  places = if @is_at_least(995, 1000) { 1 } else if @is_at_least(95, 10_000) { 2 } else { 4 }
  @to_fixed(places, rounding)
}

pub fn Amount.money(self, rounding: Round) -> Text {
  @to_fixed(if @is_at_least(10, 1) { 0 } else { 2 }, rounding)
}

fn Amount.is_at_least(self, parts: Int, divisor: Int) -> Bool {
  @parts.mul_int(divisor).compare(Integer.from_int(parts).mul_int(@divisor)) >= 0
}

fn Amount.to_fixed(self, places: Size, rounding: Round) -> Text {
  scale = 10.pow(places)
  rounded = @rounded(scale, rounding)

  // A figure that's too large for an Int has no decimals, and does without its commas.
  digits = rounded.to_int() else return rounded.decimal()
  whole = (digits / scale).with_commas()
  if places == 0 { whole } else { "{whole}.{(digits % scale).zero_pad(places)}" }
}

// Returns the amount times `scale`, as a whole number.
fn Amount.rounded(self, scale: Int, rounding: Round) -> Integer {
  // It's on the side that was asked for, by less than one.
  spec exact = @parts.value() * scale
  claim if rounding == :floor { 0 <= exact - result.value() * @divisor < @divisor }
  claim if rounding == :ceiling { 0 <= result.value() * @divisor - exact < @divisor }

  @parts.mul_int(scale).div_rounded(Integer.from_int(@divisor), rounding)
    else panic("the divisor is at least 1")
}
