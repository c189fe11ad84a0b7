// Small products and shelves that the tests share.
import ./arrangement { Bay, Block, Facings, Fitting, Rows, Shelf }
import ./layout { Layout }
import ./measures { LimitKilograms, Millimeters }
import ./products { Catalog, Product }
import ./week { Week }

pub const bay = Bay { width: 1000, height: 1000 }

pub const products_file = """
  code,name,width_mm,height_mm,depth_mm,weight_g,max_stack,daily_sales,member_lift_percent,refill_days
  B,Beans,100,100,100,500,2,5,,3
  M,Maize,200,300,150,5000,,2,50,2
  O,Oil,100,250,100,1000,1,1,,2
  T,Tea,150,80,70,100,,4,,7
  """

pub fn catalog_of(text: Str) -> Frozen<Catalog> {
  Frozen.of(products.read_catalog(text) catch e { panic("the sample products: {e}") })
}

pub fn catalog() -> Frozen<Catalog> { catalog_of(products_file) }

// A shelf that's 400 mm deep, with blocks such as "B3 T1", for three facings of B and one of T.
// "B3/2" has a backstop at two rows.
pub fn shelf(level: Millimeters, blocks: Str = "", max_kilograms: LimitKilograms = 50) -> Shelf {
  Shelf {
    fitting: Fitting { level, depth: 400, max_kilograms },
    blocks: blocks.words().map(word => {
      (wide, deep) = word[1..].cut('/')
      facings: Facings = wide.to_int() else panic("a block's facings follow its code")
      rows = deep else return Block { code: word[..1], facings }
      backstop: Rows = rows.to_int() else panic("a backstop is a number of rows")
      Block { code: word[..1], facings, backstop }
    }),
  }
}

pub fn layout_of(take shelves: List<Shelf>) -> Layout {
  Layout.new(catalog(), bay, shelves) catch e { panic("the sample shelves: {e}") }
}

// A product file's row for a 100 mm cube of 500 g that's refilled daily, and named by its code.
pub fn cube(code: Str, sales: Int, lift: Str = "", max_stack: Str = "") -> Text {
  "{code},{code},100,100,100,500,{max_stack},{sales},{lift},1"
}

pub fn catalog_of_rows(rows: [Text]) -> Frozen<Catalog> {
  catalog_of("{products_file.lines()[0]}\n{rows.join("\n")}")
}

// A bay with products of its own, given as rows of a product file.
pub fn bay_of(
  rows: [Text],
  height: Millimeters,
  take shelves: List<Shelf>,
  width: Millimeters = 400,
) -> Layout {
  Layout.new(catalog_of_rows(rows), Bay { width, height }, shelves) catch e { panic("{e}") }
}

// A week whose packages weren't saved, and so are taken to be today's.
pub fn week_of(shelves: [Shelf]) -> Week { Week { shelves: copy shelves, packages: Map() } }

fn block_text(block: Block) -> Text {
  backstop = if block.backstop is some(rows) { "/{rows}" } else { "" }
  "{block.code}{block.facings}{backstop}"
}

// The blocks of each shelf from the bottom up, as in "B3 T1 | M2".
pub fn blocks_text(shelves: [Shelf]) -> Text {
  shelves.map(each => each.blocks.map(block_text).join(" ")).join(" | ")
}

// The codes of the placed sample products that run out, by needs that were worked out by hand.
pub fn running_out(layout: Layout) -> List<Text> {
  needs: List<(Text, Int)> = [("B", 15), ("M", 6), ("O", 2), ("T", 28)]
  needs.filter(((code, need)) => 0 < layout.stock(code) < need).map(((code, _)) => code)
}

table Code | text: Str {
  beans    | "B"
  maize    | "M"
  oil      | "O"
  tea      | "T"
}

table Build | depth: Millimeters | max_kilograms: LimitKilograms {
  usual     | 400                | 50
  weak      | 400                | 12
  shallow   | 200                | 20
  ledge     | 99                 | 5
  deep      | 650                | 120
}

fn Build.at(self, level: Millimeters) -> Shelf {
  Shelf { fitting: Fitting { level, depth: @depth, max_kilograms: @max_kilograms } }
}

// For generated layouts: shelves and blocks to try adding, of which those that fit are kept.
pub data Sketch {
  first_level: u8,
  first_build: Build,
  levels: List<(u8, Build)>,
  blocks: List<(u8, Code, u8, u8?)>,
}

pub fn Sketch.layout(self, take products: Frozen<Catalog> = catalog()) -> Layout {
  first = @first_build.at(25 + @first_level)
  var layout = Layout.new(products, bay, [first]) catch e { panic("{e}") }
  for (notches, build) in @levels.first_items(4) {
    var shelves = layout.shelves + [build.at(25 + 25 * (Int(notches) * 7 % 38))]
    shelves.sort_by(each => each.fitting.level)
    layout = layout.rearranged(shelves) catch _ { continue }
  }

  for (index, code, facings, backstop) in @blocks {
    var shelves = layout.shelves
    shelves[index % layout.shelves.size].blocks.push(Block {
      code: code.text,
      facings: 1 + facings % 5,
      backstop: if backstop is some(rows) { 1 + rows % 5 } else { none },
    })

    layout = layout.rearranged(shelves) catch _ { continue }
  }

  layout
}

// For generated pictures: a bay of up to 5 m with one shelf, and the width, facings and sales of
// each block to try on it. Each is at least 40 mm wide, and is called "2.5kg".
pub data WideSketch { width: u8, blocks: List<(u8, u8, u8)> }

pub fn WideSketch.layout(self) -> Layout {
  width: Millimeters = 1200 + Int(@width) * 37 % 256 * 15
  var rows: List<Text> = [cube("unplaced", 1)], stocked = shelf(100, "", 1000), free = Int(width)
  for index, (size, count, sales) in @blocks + @blocks + @blocks {
    (across, facings) = (40 + Int(size), 1 + Int(count) % 12)
    if across * facings > free { continue }

    free -= across * facings
    rows.push("{index},2.5kg,{across},150,100,100,1,{sales / 10}.{sales % 10},,14")
    stocked.blocks.push(Block { code: "{index}", facings })
  }

  bay_of(rows, 400, [stocked], width)
}
