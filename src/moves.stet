// Finds the least moving of shelves that gives each one a headroom that it can use.

// The furthest that a balance moves a shelf, up or down.
pub const max_notches = 4

// A shelf's headroom changes by its own move and by that of the shelf above.
pub const max_stretch = 2 * max_notches

// The notches by which a shelf rises.
pub type Move = Int where -max_notches <= it <= max_notches

// The best way to place a shelf's upper neighbors, given its own move. The order of the fields is
// the order of preference: the fewest shelves, the fewest notches, and then the lowest next shelf.
data Choice { moved_shelves: Int, moved_notches: Int, next: Move }

Choice is Ordered

// Returns a move for each shelf, or none if there's no way. The bottom shelf stays where it is.
// `can_stretch(shelf, notches)` says whether a shelf can do with that much more headroom.
pub fn least_moves(shelf_count: Size, can_stretch: fn(Int, Int) -> Bool) -> List<Move>? {
  claim if result is some(found) { found.size == shelf_count and (found.first() else 0) == 0 }

  // There's a row for each shelf and a column for each move. The last row is the top of the bay,
  // which can't move.
  no_choices = List.filled<Choice?>(2 * max_notches + 1, none)
  var best = List.filled(shelf_count + 1, no_choices)
  best[shelf_count][max_notches] = Choice { moved_shelves: 0, moved_notches: 0, next: 0 }
  for shelf in reverse 0..shelf_count {
    for move in -max_notches..=max_notches {
      choice = best_choice(best[shelf + 1], next => can_stretch(shelf, next - move))
      best[shelf][move + max_notches] = choice
    }
  }

  var moves = List<Move>(), move: Move = 0
  for shelf in 0..shelf_count {
    moves.push(move)
    move = (try best[shelf][move + max_notches]).next
  }

  moves
}

// Chooses among the moves of the next shelf up, whose own best choices are `above`.
fn best_choice(above: [Choice?], is_allowed: fn(Move) -> Bool) -> Choice? {
  var best: Choice? = none
  for next in -max_notches..=max_notches {
    rest = above[next + max_notches] else continue
    choice = Choice {
      moved_shelves: rest.moved_shelves + if next == 0 { 0 } else { 1 },
      moved_notches: rest.moved_notches + next.abs(),
      next,
    }

    if best is some(known) and known < choice { continue }
    if is_allowed(next) { best = choice }
  }

  best
}
