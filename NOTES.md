# Notes

## Open questions about the spec
- **Do the loaded daily sales already include the members' lift?** We take it that they don't. The
  product file has ordinary sales and a lift in percent, and the program adds the two. If the sales
  already include it, leave the lift column out, or it's counted twice.
- **Which products do loyalty members come in for?** We take those whose lift is above 0.
- **When is the next refill?** Each product gives its own days between refills, and we take it that
  a refill fills every block to its capacity.
- **Should a full shelf that's too heavy be refused, or be filled only in part?** We refuse the
  change, since whoever packs a shelf will fill it.
- **When does a week end?** When the merchandiser says so, and not by the calendar.

## Rules that must always hold
1. A capacity counts only whole packages that fit: across the bay, into the shelf's depth and under
   the shelf above.
2. No shelf carries more than its weight limit, even when it's packed full.
3. A product is shown as running out exactly when the shelves hold less than it sells before its
   next refill, counting the members' lift.
4. A suggested trade never leaves a donor short before its next refill.
5. Following the change list turns last week's arrangement into exactly this week's.
6. My plan is never lost or changed without my being told.
