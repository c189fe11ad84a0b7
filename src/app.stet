// The state of the screen, and what the merchandiser can do to it. There are no ports here.
import ./arrangement { Block, Spot }
import ./layout { Layout }

pub data App {
  layout: Layout,
  // A block, or place 0 of an empty shelf.
  selected: Spot = Spot { shelf: 0, place: 0 },
}

pub fn App.selected_block(self) -> Block? {
  @layout.shelves[@selected.shelf].blocks.get(@selected.place)
}

// Selects the nearest spot that exists.
pub fn App.select(edit self, shelf: Int, place: Int) {
  nearest = shelf.clamp(0, @layout.shelves.size - 1)
  last = max(@layout.shelves[nearest].blocks.size - 1, 0)
  @selected = Spot { shelf: nearest, place: place.clamp(0, last) }
}

pub table Direction | across: Int | upward: Int {
  left              | -1          | 0
  right             | 1           | 0
  up                | 0           | 1
  down              | 0           | -1
}

pub fn App.move_selection(edit self, direction: Direction) {
  if direction.upward == 0 {
    return @select(@selected.shelf, @selected.place + direction.across)
  }

  shelf = @selected.shelf + direction.upward
  if 0 <= shelf < @layout.shelves.size { @select(shelf, @place_in_line(shelf)) }
}

// The place on another shelf that's straight above or below the middle of the selected block. It's
// past the last block if that shelf is empty there.
fn App.place_in_line(self, shelf: Size) -> Size {
  block = @selected_block() else return 0
  middle = @layout.left_edge(@selected) + @layout.width(block) / 2
  var edge = 0
  for place, other in @layout.shelves[shelf].blocks {
    edge += @layout.width(other)
    if edge > middle { return place }
  }

  @layout.shelves[shelf].blocks.size
}
