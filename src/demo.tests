// The files in demo/, for the tests that start from them.
import ./plan { Plan }

pub const demo_products: [u8] = embed "../demo/products.csv"
pub const demo_plan: [u8] = embed "../demo/bay/plan.json"

// The codes of some of its products.
pub const maize = "1001"
pub const rice = "1005"
pub const vinegar = "2002"

pub fn facings(plan: Plan, code: Str) -> Int {
  plan.this_week.sum(shelf => shelf.blocks.filter(b => b.code == code).sum(b => b.facings))
}

// The demo's products, but with a jar of jam that weighs 900 g.
pub fn with_heavier_jam() -> List<u8> {
  demo_products.replace("jam 450 g,75,100,75,500", "jam 450 g,75,100,75,900")
}
