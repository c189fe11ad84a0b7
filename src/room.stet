// The room that's left on a shelf, as trades, balances and refits put facings on and take them off.
import ./layout { Layout }
import ./products { Product }

// The width and the weight that a shelf can still take. Either is negative if it has too much.
pub data Room { width: Int, grams: Int }

// The width and the weight of one full facing.
pub data Facing { width: Int, grams: Int }

pub fn Facing.new(product: Product, packages: Int) -> Facing {
  Facing { width: product.width, grams: packages * product.grams }
}

pub fn Room.when_empty(layout: Layout, shelf: Size) -> Room {
  Room { width: layout.bay.width, grams: layout.shelves[shelf].fitting.limit_grams() }
}

pub fn Room.left_on(layout: Layout, shelf: Size) -> Room {
  Room {
    width: layout.free_width(shelf),
    grams: layout.shelves[shelf].fitting.limit_grams() - layout.full_grams(shelf),
  }
}

pub fn Room.after_adding(self, facing: Facing, count: Int) -> Room {
  Room { width: @width - count * facing.width, grams: @grams - count * facing.grams }
}

pub fn Room.after_removing(self, facing: Facing, count: Int) -> Room {
  @after_adding(facing, -count)
}

pub fn Room.is_exceeded(self) -> Bool { @width < 0 or @grams < 0 }
