# Notes

## Open questions about the spec
None.

## Rules that must always hold
1. A capacity counts only whole packages that fit: across the bay, into the shelf's depth and under
   the shelf above.
2. No shelf carries more than its weight limit, even when it's packed full. Nor does any step of the
   change list overload a shelf, or leave it packages that don't fit.
3. A product is shown as running out exactly when the shelves hold less than it sells before its
   next refill, counting the members' lift.
4. A suggested trade never leaves a donor short before its next refill.
5. Following the change list turns last week's arrangement into exactly this week's.
6. My plan is never lost or changed without my being told, and nor is one that was put in its place.
7. No figure is ever shown from a product file that lacks one of the ten columns.
8. Whatever I've done since opening a plan, undoing all of it and quitting leaves the saved plan as I
   found it, or tells me that it couldn't be saved.
9. No picture is ever printed of a plan that doesn't fit.
10. A balance never makes a product run out, and never takes packages from one that already does.
11. After a balance, every shelf has the same products in the same order.
12. Enter makes exactly the balance that the preview showed.
13. A block is never counted as holding more rows than its backstop allows.
14. A plan with no backstops gives the same figures, trades, balances and printout as it did before
    there were any, apart from the headings and the blocks' text in a picture of several strips.
15. Every figure on a printout is whole, and agrees with the product file as it was when I printed.
16. I can read all of a trade before I make it.

## Other rules that a user would notice
- Daily sales are without the members' lift, which the program adds. A member deal is a product whose
  lift is above 0.
- Each product has its own days between refills, and a refill fills every block to its capacity. So a
  change that would overload a full shelf is refused.
- A week ends when the merchandiser says so, and not by the calendar.
- Packages stand one way round, and blocks stand side by side from the left with no gaps.
- A product may be on several shelves, with one block on each. Its days of supply count them all.
- Shelves are 25 mm thick, and no finger room is left above a stack. A new bay gets shelves 350 mm
  apart, each 450 mm deep and rated for 80 kg. A bay's own size can't be changed later.
- A block that's under two columns wide in the picture (20 mm each at most) shows no mark, and one under
  a column may not be drawn. The lists and tables still have it.
- A block that crosses the edge of a printed strip has its name and figures in its widest part, the left
  one if they tie, and nothing in the rest. On the screen, they're in the part that's in view.
- `v` puts down the block that was last taken off, as often as it's pressed, and even after an undo.
- A change that wouldn't fit is refused with the reason. That includes raising a shelf so far that
  another layer would overload the one below, and a `]` whose row would overload its shelf.
- A backstop keeps its number of rows even where the shelf is too shallow for it to hold anything back,
  as after a move. The block then holds what fits, `[` counts down from that, and `]` takes it out.
- Selling the last package just as the refill comes isn't running out. Days are rounded down, and a
  product with no sales never runs out.
- A product that's on no shelf is counted as not placed, and not as running out.
- Shortages are listed with member deals first, and then the soonest to run out.
- A trade gives one facing, on the product's own shelf or else the nearest that can take it. Its
  donors are on that shelf, and the one that would last longest past its refill gives first. It never
  takes a whole block off, even if that product has enough on other shelves. A block that it starts has
  no backstop, whatever the product's other blocks have.
- Page Up and Down scroll a trade that's too long for its box, and otherwise move through the list of
  shortages. Enter works whether or not it's all been read. The box needs a screen of 30 by 8.
- In a balance, "only its lowest block gains or gives" means packages. So a product's higher block is
  widened if it loses a layer, and may be narrowed if it gains one, so long as it holds what it did.
- Of two balances that move as many shelves as far, the one with the lower shelves is taken, comparing
  from the bottom. Only the finished arrangement has to fit.
- A balance widens a block only as far as it has to. Blocks then give up facings as a trade's donors do,
  each ranked as if its product's other blocks held what they hold now, and no facing goes that could
  have stayed. A product that still runs out gives last, and only what a new layer has made spare.
- A balance doesn't count on a higher block's new layer, but its preview does, even if that cures one
  more product. The preview adds up a product's facings, and lists it if any of its blocks is resized.
- If a balance cures nothing, Enter just closes its preview. `b` does nothing while a refit waits.
- The change list starts from full shelves of last week's packages, as the product file gave them when
  the week was started. Any change of a package's size or weight, even a correction, has its block
  taken off and put on.
- In the change list, a block that moves is taken off and put on again. One that stays, but will hold
  fewer rows or layers, has those taken off before any shelf moves. A new bay's last week is its empty
  shelves.
- In the change list, a backstop comes off and goes on with its block. For a block that stays, putting
  one in, moving it or taking it out is a step of its own, after the shelves move and before it's widened.
- A plan that was saved without last week's packages takes them to be today's, until its next new week.
- If the product file has changed so that the plan no longer fits, blocks are narrowed or taken off,
  and none of that is saved or printed until it's accepted. Each product gets one facing, from the
  left, before any gets the rest of its own. A `y` in the program's first second is taken to be typed
  ahead, and ignored. When an undo brings the question back, `y` works at once, and `z` does nothing.
- Undo restores the plan and nothing else. A printout.txt stays until the next `p`, a new bay keeps its
  empty shelves, and a plan.json that's written back is laid out as the program writes it today.
- Only one copy of the program can have a plan open, unless its folder is replaced or removed meanwhile.
- The saved plan counts as replaced if it gives another plan than the one that was last read or written,
  or none, or can't be read. How its text is laid out doesn't matter. It counts even if it matches the
  plan on the screen.
- If the plan's folder is gone, it's made again. `p` saves the plan first, and a save that fails for
  another reason, such as a full disk, doesn't stop it from trying to print.
- For `p`, the product file gives the same products if only the order of its rows, its layout or its
  other columns have changed. A change to any product counts, even one that's on no shelf.
- After a rescue, Ctrl-C and signals keep their own exit codes. While a refit waits, the plan that's
  rescued is the one that was opened.
- So that no sum overflows, lengths go up to 10 m, a package to 1 t, a shelf's limit to 10 t, daily
  sales to a million, the lift to 10,000% and a refill to 365 days.
