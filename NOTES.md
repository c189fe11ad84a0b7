# Notes

## Open questions about the spec
None.

## Rules that must always hold
1. A capacity counts only whole packages that fit: across the bay, under the shelf above, and into the
   shelf's depth as far as the block's backstop allows.
2. No shelf carries more than its weight limit, even when it's packed full.
3. A product is shown as running out exactly when the shelves hold less than it sells before its
   next refill, counting the members' lift.
4. A product that gives up packages, in a suggested trade or a balance, still lasts until its next
   refill. So neither makes a product run out, or takes from one that already does.
5. I can read all of a trade before I make it.
6. Enter makes exactly the balance that the preview showed, and every shelf then has the same products
   in the same order.
7. Following the change list turns last week's arrangement into exactly this week's. No step of it
   overloads a shelf, or leaves it packages that don't fit.
8. My plan is never lost or changed without my being told, and nor is one that was put in its place.
   Undoing all that I've done and quitting leaves the saved plan as I found it, or tells me that it
   couldn't be saved.
9. No figure is ever shown from a product file that lacks one of the ten columns.
10. A printout is only ever of a plan that fits. Every figure on it is whole, and agrees with the product
    file as it was when I printed.

## Other rules that a user would notice

### Shelves and blocks
- Packages stand one way round, and blocks stand side by side from the left with no gaps.
- A product may be on several shelves, with one block on each. Its days of supply count them all.
- Shelves are 25 mm thick, and no finger room is left above a stack. A new bay gets shelves 350 mm
  apart, each 450 mm deep and rated for 80 kg. A bay's own size can't be changed later.
- A refill fills every block to its capacity, so a shelf is always weighed full. A change that wouldn't
  fit is refused with the reason. That includes raising a shelf so far that another layer would overload
  the one below.
- `v` puts down the block that was last taken off, as often as it's pressed, and even after an undo.
- A backstop keeps its number of rows even where the shelf is too shallow for it to hold anything back,
  as after a move. The block then holds what fits, `[` counts down from that, and `]` takes it out.
- So that no sum overflows, lengths go up to 10 m, a package to 1 t, a shelf's limit to 10 t, daily
  sales to a million, the lift to 10,000% and a refill to 365 days.

### The picture
- A block that's under two columns wide (20 mm each at most) shows no mark, and one under a column may
  not be drawn. The lists and tables still have it.
- A block that crosses the edge of a printed strip has its name and figures in its widest part, the left
  one if they tie. On the screen, they're in the part that's in view.

### Shortages
- A member deal is a product whose lift is above 0.
- Selling the last package just as the refill comes isn't running out, and a product with no sales
  never runs out.
- A product that's on no shelf is counted as not placed, and not as running out.
- Among the member deals, and among the other shortages, the soonest to run out is listed first.
- Days are compared in whole tenths, so shortages that show the same days tie. The one on the lower
  shelf, and then the one on the left, is listed and cured first. Donors tie in the same way, and then
  one that isn't a member deal gives first, from the left.
- `t` and `b` don't say when a backstop causes a shortage, or that `]` would cure it.

### Trades
- A trade gives one facing, on the product's own shelf or else the nearest that can take it. Its
  donors are on that shelf, and the one that would last longest past its refill gives first. It never
  takes a whole block off, even if that product has enough on other shelves.
- Page Up and Down scroll a trade that's too long for its box, and otherwise move through the list of
  shortages. Enter works whether or not it's all been read. The box needs a screen of 30 by 8.

### Balances
- "Only its lowest block gains or gives" means packages. So a product's higher block is widened if it
  loses a layer, and may be narrowed if it gains one, so long as it holds what it did.
- Of two balances that move as many shelves as far, the one with the lower shelves is taken, comparing
  from the bottom. Only the finished arrangement has to fit.
- A balance widens a block only as far as it has to. Blocks then give up facings as a trade's donors do,
  each ranked as if its product's other blocks held what they hold now, and no facing goes that could
  have stayed. A product that still runs out gives last, and only what a new layer has made spare.
- A balance doesn't count on a higher block's new layer, but its preview does, even if that cures one
  more product. The preview adds up a product's facings, and lists it if any of its blocks is resized.
- A balance may leave an empty shelf almost no headroom, and its preview doesn't say so.
- If a balance cures nothing, Enter just closes its preview.

### The change list
- A week ends when the merchandiser says so, and not by the calendar. A new bay's last week is its empty
  shelves.
- The list starts from full shelves of last week's packages, as the product file gave them when the
  week was started. Any change of a package's size or weight, even a correction, has its block taken off
  and put on.
- It compares the two weeks, and doesn't know which keys were pressed. It pairs last week's shelves with
  this week's, in order, so as to save the most work. So a block that has moved may be taken off and put
  on again, or may stay on its shelf while that's moved, loaded, and others are taken out or put in.
- A block that stays on its shelf, but will hold fewer rows or layers, has those taken off before any
  shelf moves.
- A backstop comes off and goes on with its block. For a block that stays, putting one in, moving it or
  taking it out is a step of its own, after the shelves move and before it's widened.
  A step gives the backstop's own number of rows, even if that's past the back of the shelf.
- A plan that was saved without last week's packages takes them to be today's, until its next new week.
  So it gives no step to replace a changed package, and nothing says why.

### Refits
- A refit narrows blocks or takes them off, and none of that is saved or printed until it's accepted.
  Each product gets one facing, from the left, before any gets the rest of its own.
- A `y` in the program's first second is taken to be typed ahead, and ignored. When an undo brings the
  question back, `y` works at once, and `z` does nothing.

### Saving and printing
- Undo restores the plan and nothing else. A printout.txt stays until the next `p`, a new bay keeps its
  empty shelves, and a plan.json that's written back is laid out as the program writes it today.
- Only one copy of the program can have a plan open, unless its folder is replaced or removed meanwhile.
- The saved plan counts as replaced if it gives another plan than the one that was last read or written,
  or none, or can't be read. How its text is laid out doesn't matter. It counts even if it matches the
  plan on the screen.
- After a rescue, Ctrl-C and signals keep their own exit codes. While a refit waits, the plan that's
  rescued is the one that was opened.
- If the plan's folder is gone, it's made again. `p` saves the plan first, and a save that fails for
  another reason, such as a full disk, doesn't stop it from trying to print.
- For `p`, the product file gives the same products if only the order of its rows, its layout or its
  other columns have changed. A change to any product counts, even one that's on no shelf.
