// A bay as it stood in the shop. The product file may have changed since, so this keeps the
// packages that were on its shelves.
import ./arrangement { Shelf }
import ./layout { Layout }
import ./measures { Millimeters, PackageGrams }
import ./products { Catalog, Product, StackLimit }

pub data Week { shelves: List<Shelf>, packages: Map<Text, Package> }

// All of a product that decides how much room and weight its blocks take.
pub data Package {
  width: Millimeters,
  height: Millimeters,
  depth: Millimeters,
  grams: PackageGrams,
  max_stack: StackLimit?,
}

fn package_of(product: Product) -> Package {
  Product { width, height, depth, grams, max_stack, .. } = product
  Package { width, height, depth, grams, max_stack }
}

pub fn Week.new(layout: Layout) -> Week {
  var packages = Map<Text, Package>()
  for code, _ in layout.stocks { packages[code] = package_of(layout.catalog.value[code]) }
  Week { shelves: layout.shelves, packages }
}

// Today's product in that week's package. Where a plan has none saved, it's taken to be today's.
pub fn Week.as_it_was(self, today: Product) -> Product {
  Package { width, height, depth, grams, max_stack } = @packages.get(today.code) else return today
  Product { ..today, width, height, depth, grams, max_stack }
}

// Whether a product's size or weight has changed since. A new stack limit isn't a new package.
pub fn Week.is_repackaged(self, catalog: Catalog, code: Str) -> Bool {
  (some(was), some(today)) = (@packages.get(code), catalog.get(code)) else return false
  Package { ..was, max_stack: today.max_stack } != package_of(today)
}
