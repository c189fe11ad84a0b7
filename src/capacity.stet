// How many packages fit behind and above each one in the front row.
import ./arrangement { Rows }
import ./measures { Millimeters }
import ./products { Product }

type Count = Int where 0 <= it <= measures.max_millimeters

// What one facing holds when it's full.
pub data Fill { deep: Count, high: Count }

pub fn Fill.packages(self) -> Int { @deep * @high }

pub fn fill(product: Product, backstop: Rows?, depth: Millimeters, headroom: Millimeters) -> Fill {
  // Every package that's counted fits whole, and no stack is taller than the product allows.
  claim result.deep * product.depth <= depth
  claim result.high * product.height <= headroom
  claim if product.max_stack is some(limit) { result.high <= limit }

  // No row is counted behind the backstop.
  claim if backstop is some(allowed) { result.deep <= allowed }

  // There's no room for another row or another layer.
  claim (result.deep + 1) * product.depth > depth or backstop == result.deep
  claim (result.high + 1) * product.height > headroom or product.max_stack == result.high

  rows = depth / product.depth
  layers = headroom / product.height
  Fill {
    deep: if backstop is some(allowed) { min(rows, allowed) } else { rows },
    high: if product.max_stack is some(limit) { min(layers, limit) } else { layers },
  }
}
