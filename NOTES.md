# Notes

## Open questions about the spec
- **Do the loaded daily sales already include the members' lift?** We take it that they don't. The
  product file has ordinary sales and a lift in percent, and the program adds the two. If the sales
  already include it, leave the lift column out, or it's counted twice. No deals are marked then.
- **Should a file with no `member_lift_percent` or `max_stack` column be refused?** We take it to have
  no deals, or no stack limits. So a heading such as `Member Lift` is ignored like any other column,
  and a deal that runs out can show as lasting. Requiring both columns would stop that.
- **Which products do loyalty members come in for?** We take those whose lift is above 0.
- **When is the next refill?** Each product gives its own days between refills, and we take it that
  a refill fills every block to its capacity.
- **Should a full shelf that's too heavy be refused, or be filled only in part?** We refuse the
  change, since whoever packs a shelf will fill it.
- **What's on the shelves while the change list is followed?** We take it that they start full, of
  packages as the product file gave them when the week was started. The sheet says to refill nothing
  before the last step.
- **May old packages be sold through when a product's size or weight changes?** We have them taken
  off and the new ones put on, since the shelf's room and weight are worked out for the new ones. The
  program can't tell a new package from a corrected figure, so a correction gets those two steps too.
- **May a trade take a whole block off, if its product has enough on other shelves?** We never suggest
  that, so there may be no trade where she could make one by hand.
- **When does a week end?** When the merchandiser says so, and not by the calendar.

## Rules that must always hold
1. A capacity counts only whole packages that fit: across the bay, into the shelf's depth and under
   the shelf above.
2. No shelf carries more than its weight limit, even when it's packed full. Nor does any step of the
   change list overload a shelf, or leave it packages that don't fit.
3. A product is shown as running out exactly when the shelves hold less than it sells before its
   next refill, counting the members' lift.
4. A suggested trade never leaves a donor short before its next refill.
5. Following the change list turns last week's arrangement into exactly this week's.
6. My plan is never lost or changed without my being told.

## Other rules that a user would notice
- Packages stand one way round, and blocks stand side by side from the left with no gaps.
- A product may be on several shelves, with one block on each. Its days of supply count them all.
- Shelves are 25 mm thick, and no finger room is left above a stack. A new bay gets shelves 350 mm
  apart, each 450 mm deep and rated for 80 kg. A bay's own size can't be changed later.
- A block that's under two columns wide in the picture (20 mm each at most) shows no mark, and one under
  a column may not be drawn. The lists and tables still have it.
- `v` puts down the block that was last taken off, as often as it's pressed, and even after an undo.
- A change that wouldn't fit is refused with the reason. That includes raising a shelf so far that
  another layer would overload the one below.
- Selling the last package just as the refill comes isn't running out. Days are rounded down, and a
  product with no sales never runs out.
- A product that's on no shelf is counted as not placed, and not as running out.
- Shortages are listed with member deals first, and then the soonest to run out.
- A trade gives one facing, on the product's own shelf or else the nearest that can take it. Its
  donors are on that shelf, and each keeps at least one facing. The one that would last longest past
  its refill gives first.
- In the change list, a block that moves is taken off and put on again. One that stays, but will hold
  fewer rows or layers, has those taken off before any shelf moves. A new bay's last week is its empty
  shelves.
- A plan that was saved without last week's packages takes them to be today's, until its next new week.
- If the product file has changed so that the plan no longer fits, blocks are narrowed or taken off,
  and nothing is saved or printed until that's accepted. Each product gets one facing, from the left,
  before any gets the rest of its own. A `y` in the first second is taken to be typed ahead, and
  ignored. Accepting can't be undone.
- Undo goes back to when the program started. Only one copy of it can have a plan open.
- So that no sum overflows, lengths go up to 10 m, a package to 1 t, a shelf's limit to 10 t, daily
  sales to a million, the lift to 10,000% and a refill to 365 days.
