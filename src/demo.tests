// The files in demo/, for the tests that start from them.
import ./plan { Plan }

pub const demo_products: [u8] = embed "../demo/products.csv"
pub const demo_plan: [u8] = embed "../demo/bay/plan.json"

// The codes of some of its products.
pub const maize = "1001"
pub const rice = "1005"

pub fn facings(plan: Plan, code: Str) -> Int {
  plan.this_week.sum(shelf => shelf.blocks.filter(b => b.code == code).sum(b => b.facings))
}
