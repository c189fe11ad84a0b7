// The change list in words, for whoever resets the bay.
import ./arrangement { Block, Fitting, Spot }
import ./changes
import ./layout { Layout }
import ./products { Catalog }
import ./week { Week }
import ./worksheet { Step }

pub const no_changes = "Nothing has changed since last week."
pub const how_to_read = "Do these in order, and refill nothing until the last is done. Shelves count from the bottom and places from the left, as they are at that step."

// One sentence for each step from `before` to the layout.
pub fn change_list(before: Week, layout: Layout) -> List<Text> {
  // It never says that nothing has changed when something has.
  claim if result.is_empty() { before.shelves == layout.shelves }

  catalog = layout.catalog.value
  steps = changes.between(catalog, layout.bay, before, layout.shelves)
  steps.map(step => sentence(step, before, catalog))
}

fn sentence(step: Step, before: Week, catalog: Catalog) -> Text {
  match step {
    :take_off(spot, block) => {
      why = if before.is_repackaged(catalog, block.code) {
        ", as its package has changed"
      } else {
        ""
      }

      "{at(spot)}: take off {name(block, catalog)}, {extent(block)}{why}."
    }
    :put_on(spot, block) => "{at(spot)}: put on {name(block, catalog)}, {extent(block)}."
    :resize(spot, block, facings) => {
      verb = if facings > block.facings { "widen" } else { "narrow" }
      "{at(spot)}: {verb} {name(block, catalog)} from {block.facings} to {facings}."
    }
    :set_backstop(spot, block, backstop) => {
      behind = "behind {name(block, catalog)}"
      match (block.backstop, backstop) {
        (none, some(to)) => "{at(spot)}: put in a backstop {behind}, at {to} deep."
        (some(from), some(to)) => "{at(spot)}: move the backstop {behind} from {from} to {to} deep."
        (_, none) => "{at(spot)}: take out the backstop {behind}."
      }
    }
    :thin(spot, block, most) => "{at(spot)}: take packages off {name(block, catalog)}, leaving at most {most.deep} deep and {most.high} high."
    :remove_shelf(shelf, fitting) => "Shelf {shelf + 1}: take out the shelf at {fitting.level} mm."
    :add_shelf(shelf, fitting) =>
      "Shelf {shelf + 1}: put in a shelf at {fitting.level} mm, {size(fitting)}."
    :adjust_shelf(shelf, from, to) => "Shelf {shelf + 1}: {adjustment(from, to)}."
  }
}

fn at(spot: Spot) -> Text { "Shelf {spot.shelf + 1}, place {spot.place + 1}" }

// Last week's shelves may hold a product that has since left the product file.
fn name(block: Block, catalog: Catalog) -> Text {
  "{catalog.get(block.code)?.name else "an unlisted product"} [{block.code}]"
}

fn extent(block: Block) -> Text {
  rows = block.backstop else return "{block.facings} wide"
  "{block.facings} wide with a backstop at {rows} deep"
}

fn size(fitting: Fitting) -> Text { "{fitting.depth} mm deep for {fitting.max_kilograms} kg" }

fn adjustment(from: Fitting, to: Fitting) -> Text {
  var parts = List<Text>()
  if to.level != from.level {
    verb = if to.level > from.level { "raise" } else { "lower" }
    parts.push("{verb} it from {from.level} to {to.level} mm")
  }

  if Fitting { ..from, level: to.level } != to { parts.push("swap it for one {size(to)}") }
  parts.join(", and ")
}
