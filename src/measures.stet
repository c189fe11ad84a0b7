// Lengths and weights are whole millimeters and grams, so that fitting needs no rounding. The upper
// limits are far beyond any shop, and keep the weight of a full shelf within an Int.

pub const max_millimeters = 10_000

pub type Millimeters = Int where 1 <= it <= max_millimeters
pub type PackageGrams = Int where 1 <= it <= 1_000_000
pub type LimitKilograms = Int where 1 <= it <= 10_000

// Writes a weight in kilograms, rounded up to a tenth so that an overload never looks like a fit.
pub fn kilograms_text(grams: Int) -> Text {
  tenths = grams.ceil_div(100)
  "{tenths / 10}.{tenths % 10}"
}

expect kilograms_text(80_000) == "80.0" and kilograms_text(80_001) == "80.1"
