// The steps of a change list, what each one means, and a sheet on which they're worked out.
import ./arrangement { Block, Facings, Fitting, Rows, Shelf, Spot }
import ./capacity { Fill }

// A step's positions are those at the time that it's done. Each also says what should be found
// there.
pub type Step =
  | take_off(spot: Spot, block: Block)
  | put_on(spot: Spot, block: Block)
  | resize(spot: Spot, block: Block, facings: Facings)
  | set_backstop(spot: Spot, block: Block, backstop: Rows?)
  | thin(spot: Spot, block: Block, most: Fill)
  | remove_shelf(shelf: Size, fitting: Fitting)
  | add_shelf(shelf: Size, fitting: Fitting)
  | adjust_shelf(shelf: Size, from: Fitting, to: Fitting)

// A Shelf with no limit on its size, for claims.
pub spec data Board { fitting: Fitting, blocks: List<Block> }

pub spec fn boards(shelves: [Shelf]) -> [Board] {
  shelves.map(shelf => Board { fitting: shelf.fitting, blocks: shelf.blocks })
}

spec fn has_block(bay: [Board], spot: Spot, block: Block) -> Bool {
  spot.shelf < bay.size and bay[spot.shelf].blocks.get(spot.place) == block
}

// Replaces `count` blocks at a spot.
spec fn spliced(bay: [Board], spot: Spot, count: Int, added: [Block]) -> [Board]? {
  board = try bay.get(spot.shelf)
  if count < 0 or spot.place + count > board.blocks.size { return none }
  blocks = board.blocks[..spot.place] + added + board.blocks[spot.place + count..]
  bay[..spot.shelf] + [Board { ..board, blocks }] + bay[spot.shelf + 1..]
}

// The bay after a step, or none if the step can't be done as it's written.
spec fn after_step(bay: [Board], step: Step) -> [Board]? {
  match step {
    :take_off(spot, block) => if has_block(bay, spot, block) {
      spliced(bay, spot, 1, [])
    } else {
      none
    }
    :put_on(spot, block) => spliced(bay, spot, 0, [block])
    :resize(spot, block, facings) => {
      if has_block(bay, spot, block) {
        spliced(bay, spot, 1, [Block { ..block, facings }])
      } else {
        none
      }
    }
    :set_backstop(spot, block, backstop) => {
      if has_block(bay, spot, block) {
        spliced(bay, spot, 1, [Block { ..block, backstop }])
      } else {
        none
      }
    }
    :thin(spot, block, _) => if has_block(bay, spot, block) { bay } else { none }
    :remove_shelf(shelf, fitting) => {
      board = try bay.get(shelf)
      if board.fitting != fitting or board.blocks.size > 0 { return none }
      bay[..shelf] + bay[shelf + 1..]
    }
    :add_shelf(shelf, fitting) => {
      if shelf > bay.size { return none }
      bay[..shelf] + [Board { fitting, blocks: [] }] + bay[shelf..]
    }
    :adjust_shelf(shelf, from, to) => {
      board = try bay.get(shelf)
      if board.fitting != from { return none }
      bay[..shelf] + [Board { ..board, fitting: to }] + bay[shelf + 1..]
    }
  }
}

pub spec fn followed(start: [Board], steps: [Step]) -> [Board]? {
  last = steps.last() else return start
  after_step(try followed(start, steps[..steps.size - 1]), last)
}

// The shelves can only be changed by writing down a step.
pub type Worksheet {
  pub readonly start: List<Shelf>,
  pub readonly steps: List<Step>,
  pub readonly shelves: List<Shelf>,
}
  claim followed(boards(@start), @steps) == boards(@shelves)
  claim every method { @start == old @start }

pub fn Worksheet.new(start: [Shelf]) -> Worksheet {
  Worksheet { start: copy start, steps: [], shelves: copy start }
}

pub fn Worksheet.take_off(edit self, spot: Spot) {
  block = @shelves[spot.shelf].blocks.remove(spot.place)
  @steps.push(:take_off(spot, block))
}

pub fn Worksheet.put_on(edit self, spot: Spot, block: Block) {
  @shelves[spot.shelf].blocks.insert(spot.place, block)
  @steps.push(:put_on(spot, block))
}

pub fn Worksheet.resize(edit self, spot: Spot, facings: Facings) {
  @steps.push(:resize(spot, @shelves[spot.shelf].blocks[spot.place], facings))
  @shelves[spot.shelf].blocks[spot.place].facings = facings
}

pub fn Worksheet.set_backstop(edit self, spot: Spot, backstop: Rows?) {
  @steps.push(:set_backstop(spot, @shelves[spot.shelf].blocks[spot.place], backstop))
  @shelves[spot.shelf].blocks[spot.place].backstop = backstop
}

// Takes rows and layers off a block. An arrangement doesn't count packages, so it doesn't change.
pub fn Worksheet.thin(edit self, spot: Spot, most: Fill) {
  @steps.push(:thin(spot, @shelves[spot.shelf].blocks[spot.place], most))
}

pub fn Worksheet.remove_shelf(edit self, shelf: Size) {
  require shelf < @shelves.size and @shelves[shelf].blocks.is_empty()

  removed = @shelves.remove(shelf)
  @steps.push(:remove_shelf(shelf, removed.fitting))
}

pub fn Worksheet.add_shelf(edit self, shelf: Size, fitting: Fitting) {
  @shelves.insert(shelf, Shelf { fitting })
  @steps.push(:add_shelf(shelf, fitting))
}

pub fn Worksheet.adjust_shelf(edit self, shelf: Size, fitting: Fitting) {
  @steps.push(:adjust_shelf(shelf, @shelves[shelf].fitting, fitting))
  @shelves[shelf].fitting = fitting
}
