// Fits a saved arrangement to today's product file, in which a package may have grown or gone.
import ./arrangement { Bay, Block, Shelf }
import ./layout { Layout }
import ./products { Catalog }

// Takes off and narrows only the blocks that no longer fit. It never moves a shelf, so it fails
// with a Misfit if the shelves themselves are impossible.
pub fn refit(catalog: Frozen<Catalog>, bay: Bay, saved: [Shelf]) -> Layout {
  bare = Layout.new(catalog, bay, saved.map(shelf => Shelf { fitting: shelf.fitting }))
  bare.rearranged(List.filled_by(saved.size, index => {
    Shelf {
      fitting: saved[index].fitting,
      blocks: blocks_that_fit(bare, index, saved[index].blocks),
    }
  }))
}

// Each product gets one facing before any gets the rest of its own, so that few are dropped.
fn blocks_that_fit(bare: Layout, shelf: Size, saved: [Block]) -> List<Block> {
  var width = Int(bare.bay.width), grams = bare.shelves[shelf].fitting.max_kilograms * 1000
  var kept = List<(Block, Int)>()
  for block in saved {
    product = bare.catalog.value.get(block.code) else continue
    facing_grams = bare.fill(shelf, product).packages() * product.grams
    if product.width <= width and 0 < facing_grams <= grams {
      width -= product.width
      grams -= facing_grams
      kept.push((block, facing_grams))
    }
  }

  var blocks = List<Block>()
  for (block, facing_grams) in kept {
    facing_width = bare.product(block).width
    more = min(block.facings - 1, min(width / facing_width, grams / facing_grams))
    width -= more * facing_width
    grams -= more * facing_grams
    blocks.push(Block { code: block.code, facings: 1 + more })
  }

  blocks
}
