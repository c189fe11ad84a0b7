import ./samples { layout_of, shelf }

fn drawn(layout: Layout, columns: Int, rows: Int, selected: Spot) -> Frame {
  var frame = Frame.new((columns, rows))
  draw_scrolled(edit frame, layout, selected)
  frame
}

fn sample() -> Layout { layout_of([shelf(100, "M2 O1 B3"), shelf(600, "T4")]) }

test "blocks are drawn to scale, with their facings and days of supply" {
  expect drawn(sample(), 62, 13, Spot { shelf: 0, place: 2 }).text().trim() == """
    ╭────────────────────────────────────────────────────────────╮
    │┌────────┬────────┬────────┬───────┐                        │
    ││Tea                               │                        │
    ││                                  │                        │
    ││4× 25.0d+                         │                        │
    ┝━ Shelf 2 at 600 mm · 10.0 of 50 kg · 400 mm free ━━━━━━━━━━┥
    │                                                            │
    │┌───────────┬──────────┐                                    │
    ││*Maize                │┌─────╔═════╤═════╤════╗            │
    ││                      ││Oil  ║Beans           ║            │
    ││2× 1.3d!              ││4.0d+║3× 4.8d         ║            │
    ┝▶ Shelf 1 at 100 mm · 36.0 of 50 kg · 200 mm free ━━━━━━━━━━┥
    """
}

test "a block has the color of its days of supply" {
  runs = drawn(sample(), 62, 13, Spot { shelf: 1, place: 0 }).runs().flat_map(row => copy row)
  for (name, band) in [("Maize", Band.short), ("Beans", :enough), ("Oil", :ample)] {
    expect runs.first_where(run => run.text.contains(name))?.style == band_style(band)
  }
}

test "a small frame scrolls to the selected block" {
  expect drawn(sample(), 24, 4, Spot { shelf: 0, place: 2 }).text().contains("║Beans")
  expect drawn(sample(), 24, 4, Spot { shelf: 1, place: 0 }).text().contains("║Tea")
}

test "a long name is wrapped, and then cut" {
  expect name_lines("Super fine maize meal", 10, 3) == ["Super fine", "maize meal"]
  expect name_lines("Super fine maize meal", 7, 2) == ["Super", "fine m…"]
}

test "a frame of any size can be drawn" (columns: u8, rows: u8) {
  _ = drawn(sample(), Int(columns), Int(rows), Spot { shelf: 0, place: 1 })
}

test "a figure isn't cut by the edge of the screen either" (
  sketch: samples.WideSketch,
  columns: u8,
  place: u8,
) {
  layout = sketch.layout()
  blocks = layout.shelves[0].blocks
  whole = blocks.flat_map(block => {
    cover = supply.supply_in(layout, layout.product(block))
    labels: List<Text> = [
      "{block.facings}× {cover.days_text()}",
      cover.days_text(),
      cover.band.mark,
    ]
    labels
  })

  selected = Spot { shelf: 0, place: Int(place) % max(blocks.size, 1) }
  row = drawn(layout, 20 + Int(columns) % 100, 4, selected).text().lines()[2]
  for cell in row.replace("║", "│").split_text("│") {
    expect cell.is_blank() or whole.has(cell.trim())
  }
}
