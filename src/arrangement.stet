// Where the shelves are and what stands on them. An arrangement is a list of shelves from the
// bottom up. It names products only by their codes, so it says nothing about whether they fit.
import ./measures { LimitKilograms, Millimeters }

pub const shelf_thickness = 25

// The distance between the slots in the uprights.
pub const notch = 25

// The inside of the frame that holds the shelves.
pub data Bay { width: Millimeters, height: Millimeters }

// The shelf itself. `level` is the height of its top surface above the floor of the bay.
pub data Fitting { level: Millimeters, depth: Millimeters, max_kilograms: LimitKilograms }

pub fn Fitting.limit_grams(self) -> Int { @max_kilograms * 1000 }

// How many packages stand side by side in a block's front row.
pub type Facings = Int where 1 <= it <= measures.max_millimeters

// How many packages stand one behind another in a facing.
pub type Rows = Int where 1 <= it <= measures.max_millimeters

// A block is filled to the back of its shelf, but with no more rows than its backstop allows.
pub data Block { code: Text, facings: Facings, backstop: Rows? = none }

// The blocks stand side by side, starting at the left end of the shelf.
pub data Shelf { fitting: Fitting, blocks: List<Block> = [] }

// Whether two arrangements are the same, apart from what stands on one shelf.
pub spec fn only_blocks_differ(before: [Shelf], after: [Shelf], shelf: Int) -> Bool {
  after.size == before.size and every each in 0..after.size {
    after[each].fitting == before[each].fitting
      and (each == shelf or after[each].blocks == before[each].blocks)
  }
}

// Whether these are the same products in the same order, with the same backstops.
pub spec fn only_facings_differ(before: [Block], after: [Block]) -> Bool {
  after.size == before.size and every place in 0..before.size {
    after[place].code == before[place].code and after[place].backstop == before[place].backstop
  }
}

// The clear height above a shelf, up to the underside of the next one or the top of the bay.
pub fn headroom(bay: Bay, shelves: [Shelf], index: Size) -> Int {
  require index < shelves.size
  claim shelves[index].fitting.level + result
    == if index + 1 < shelves.size {
      shelves[index + 1].fitting.level - shelf_thickness
    } else {
      bay.height
    }

  ceiling = if shelves.get(index + 1) is some(above) {
    above.fitting.level - shelf_thickness
  } else {
    bay.height
  }

  ceiling - shelves[index].fitting.level
}

// A block's position: its shelf from the bottom, and its place from the left. Both count from 0.
pub data Spot { shelf: Size, place: Size }

// A shelf of the usual depth and strength.
pub fn standard_fitting(level: Millimeters) -> Fitting {
  Fitting { level, depth: 450, max_kilograms: 80 }
}

// Empty shelves 350 mm apart, for a new plan to start from.
pub fn standard_shelves(bay: Bay) -> List<Shelf> {
  var shelves: List<Shelf> = [Shelf { fitting: standard_fitting(100) }]
  for level in 450..=bay.height - 300 by 350 {
    shelves.push(Shelf { fitting: standard_fitting(level) })
  }

  shelves
}
