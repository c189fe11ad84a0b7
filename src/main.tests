import server/scenarios { write_file }
import ./machine { complaint, open, quit, saved_plan, with_tool }
import ./samples { products_file }

test "a bay's size is chosen when it's new" with scenarios {
  with_tool(() => {
    expect complaint("--height 100")
      == "the shelves don't fit the bay: There would be no room above shelf 1."
    quit(open("--width 900 --height 1200"))
    expect saved_plan().bay == Bay { width: 900, height: 1200 } and saved_plan().this_week.size == 3
    quit(open())
    expect complaint("--width 1000")
      == "that bay is 900 by 1200 mm. Use a new folder for another size"
  })
}

test "it says so if there's no terminal, or a mistake in the product file" with scenarios {
  with_tool(() => {
    expect complaint().starts_with("can't use the terminal")
    write_file("products.csv", products_file.lines()[0])
    expect complaint() == "can't load the products: it lists no products"
  })
}
