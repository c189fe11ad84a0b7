// Lengths and weights are whole millimeters and grams, so that fitting needs no rounding. The upper
// limits are far beyond any shop, and keep the weight of a full shelf within an Int.

pub const max_millimeters = 10_000

pub type Millimeters = Int where 1 <= it <= max_millimeters
pub type PackageGrams = Int where 1 <= it <= 1_000_000
