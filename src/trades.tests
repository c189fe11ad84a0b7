import ./samples { Sketch, blocks_text, layout_of, shelf }

fn traded(take shelves: List<Shelf>, code: Str) -> Text {
  layout = layout_of(shelves)
  trade = suggest(layout, layout.catalog.value[code]) else return "no trade"
  blocks_text(trade.after.shelves)
}

test "free space is used before anyone gives any up" {
  expect traded([shelf(600, "M1 O6")], "M") == "M2 O6"
}

test "the product that would last longest gives first" {
  expect traded([shelf(600, "M1 B4 O4")], "M") == "M2 B4 O2"
}

test "two donors can share, and each keeps a facing" {
  expect traded([shelf(600, "M2 B4 O2")], "M") == "M3 B3 O1"
}

test "a facing that turns out not to be needed goes back to the donor with less to spare" {
  // Maize lacks 200 mm. Oil would last longest and then beans, but tea has to give as well.
  catalog = samples.catalog_of("""
    code,name,width_mm,height_mm,depth_mm,weight_g,max_stack,daily_sales,member_lift_percent,refill_days
    M,Maize,200,100,400,100,,9,,1
    O,Oil,50,100,400,100,,0.1,,1
    B,Beans,50,100,400,100,,1,,1
    T,Tea,150,100,400,100,,3,,1
    """)

  layout = Layout(catalog, samples.bay, [shelf(900, "M1 O2 B2 T4")])
  expect suggest(layout, catalog.value["M"])?.after.shelves == [shelf(900, "M2 O1 B2 T3")]
}

test "a donor is left enough, and never less" {
  // With 160 mm of headroom a facing of tea is 10 packages, and tea needs 28.
  expect traded([shelf(840, "B4 T4")], "B") == "B5 T3"
  expect traded([shelf(840, "B5 T3")], "B") == "no trade"
}

test "a donor's lift counts against what it can spare" {
  // A facing of maize is 2 packages. It needs 4 without the lift, and 6 with it.
  expect traded([shelf(600, "T1 M4")], "T") == "T2 M3"
  expect traded([shelf(600, "T2 M3")], "T") == "no trade"
}

test "a donor's stock on other shelves counts" {
  expect traded([shelf(100, "T6", 3), shelf(205, "O10", 40), shelf(840, "B5 T3")], "B")
    == "T6 | O10 | B6 T2"
}

test "a donor can give up weight where there's width to spare" {
  expect traded([shelf(600, "M1 O5", max_kilograms: 30)], "M") == "M2 O2"
}

test "a product whose own shelf can't help gets a block on the nearest that can" {
  expect traded([shelf(25), shelf(400, "O2"), shelf(840, "B5 T3")], "B") == " | O2 B1 | B5 T3"
}

test "a facing behind a backstop needs only the weight of its own rows" {
  expect traded([shelf(600, "M1/1 O5", max_kilograms: 30)], "M") == "M2/1 O5"
  expect traded([shelf(600, "M2/1 O5", max_kilograms: 30)], "M") == "M3/1 O3"
}

test "a donor with a backstop has less to spare, and frees less weight" {
  // Beans need 15, and a facing that's two rows deep has 4, which weigh 2 kg.
  expect traded([shelf(600, "M2 B6/2")], "M") == "M3 B4/2"
  expect traded([shelf(600, "M2 B5/2 O1")], "M") == "no trade"
  expect traded([shelf(600, "O1 B7/2", max_kilograms: 18)], "O") == "O2 B5/2"
}

test "a block that a trade starts has no backstop, and is weighed without one" {
  (limit, expected) = each((4, "B1 | B5/1 T3"), (3, "no trade"))
  expect traded([shelf(400, "", limit), shelf(840, "B5/1 T3")], "B") == expected
}

// Whether the product can gain a facing on a shelf, if its neighbors are narrowed one facing at a
// time for as long as they don't run out.
fn could_gain(layout: Layout, taker: Product, index: Size) -> Bool {
  var shelves = layout.shelves
  for place, block in layout.shelves[index].blocks {
    while block.code != taker.code and shelves[index].blocks[place].facings > 1 {
      var narrower = shelves
      narrower[index].blocks[place].facings -= 1
      tried = layout.rearranged(narrower) catch e { panic("{e}") }
      if supply.supply_in(tried, layout.product(block)).band is :short { break }
      shelves = narrower
    }
  }

  edit blocks = shelves[index].blocks
  if edit blocks.first_where(block => block.code == taker.code) is some(own) {
    own.facings += 1
  } else {
    blocks.push(Block { code: taker.code, facings: 1 })
  }

  _ = layout.rearranged(shelves) catch _ { return false }
  true
}

test "a trade is found whenever there is one, and its gifts are all that anyone loses" (
  sketch: Sketch,
) {
  layout = sketch.layout()
  for _, taker in layout.catalog.value {
    found = suggest(layout, taker)
    expect (found is not none)
      == List.filled_by(layout.shelves.size, index => could_gain(layout, taker, index)).has(true)

    trade = found else continue
    for code, other in layout.catalog.value {
      given = trade.gifts.first_where(gift => gift.donor == other)?.facings else 0
      gained = if code == taker.code { 1 } else { -given }
      block = trade.after.shelves[trade.spot.shelf].blocks.first_where(each => each.code == code)
        else Block { code, facings: 1 }
      expect trade.after.stock(code)
        == layout.stock(code) + gained * layout.fill(trade.spot.shelf, block).packages()
    }
  }
}

test "who gives doesn't depend on where the donors stand" (wanted: u8, donors: [(u8, u8); 4]) {
  var file = "{samples.products_file.lines()[0]}\nM,Maize,{1 + Int(wanted) * 2},100,400,1,,9,,1"
  var blocks: List<Text> = ["M1"], width = 1 + Int(wanted) * 2

  // At these sales, no two donors ever tie.
  for index, sales in ["0.07", "0.11", "0.13", "0.17"] {
    (package_width, facings) = (1 + Int(donors[index].0), 2 + Int(donors[index].1) % 3)
    file.add("\n{index},Donor,{package_width},100,400,1,,{sales},,1")
    blocks.push("{index}{facings}")
    width += package_width * facings
  }

  catalog = samples.catalog_of(file)
  bay = Bay { width, height: 1000 }
  forward = Layout(catalog, bay, [shelf(900, blocks.join(" "))])
  backward = Layout(catalog, bay, [shelf(900, blocks.reversed().join(" "))])
  expect suggest(forward, catalog.value["M"])?.after.stocks
    == suggest(backward, catalog.value["M"])?.after.stocks
}
