import ./layout { Misfit }
import ./samples { Sketch, bay, blocks_text, catalog_of, products_file, shelf }

// The sample shelf after one edit to the product file.
fn refitted(from: Str, to: Str) -> Text {
  catalog = catalog_of(products_file.replace(from, to))
  blocks_text(refit(catalog, bay, [shelf(600, "M3 B3 O1")]).shelves)
}

test "a plan that still fits is left as it is" (sketch: Sketch) {
  layout = sketch.layout()
  expect refit(layout.catalog, bay, layout.shelves).shelves == layout.shelves
}

test "a product that's gone, too tall or too deep is taken off" {
  expect refitted("M,Maize", "N,Maize") == "B3 O1"
  expect refitted("Maize,200,300", "Maize,200,401") == "B3 O1"
  expect refitted("Maize,200,300,150", "Maize,200,300,401") == "B3 O1"
}

test "wider or heavier packages cost facings before they cost a product" {
  expect refitted("Maize,200", "Maize,201") == "M3 B2 O1"
  expect refitted("150,5000", "150,10000") == "M2 B1 O1"
}

test "a refit weighs only the rows before a backstop, and leaves that as it is" {
  (beans, expected) = each(
    ("Beans,100,100,100,500", "B10/2"),
    ("Beans,100,100,100,1000", "B5/2"),
    ("Beans,200,100,400,500", "B5/2"),
  )

  catalog = catalog_of(products_file.replace("Beans,100,100,100,500", beans))
  expect blocks_text(refit(catalog, bay, [shelf(600, "B10/2", 20)]).shelves) == expected
}

test "whatever a product becomes, the plan can be refitted" (
  sketch: Sketch,
  changed: products.Product,
) {
  var catalog = samples.catalog().value
  catalog["B"] = products.Product { ..changed, code: "B" }
  expect refit(Frozen.of(catalog), bay, sketch.layout().shelves) succeeds
}

test "shelves that are out of order aren't mended" {
  expect refit(samples.catalog(), bay, [shelf(500), shelf(100)]) fails Misfit {
    shelf: 0,
    reason: :no_headroom,
  }
}
