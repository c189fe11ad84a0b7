// Each shelf has a list of the changes of headroom that it can do with.
fn moves_for(stretches: [List<Int>]) -> Text {
  found = least_moves(stretches.size, (shelf, notches) => stretches[shelf].has(notches))
  if found is some(moves) { "{moves}" } else { "no way" }
}

test "nothing moves that needn't" { expect moves_for([[-1, 0, 1], [-1, 0, 1]]) == "[0, 0]" }

test "the bottom shelf and the top of the bay stay where they are" {
  expect moves_for([[-1, 1]]) == "no way" and moves_for([[1], [0]]) == "no way"
}

test "a shelf moves by four notches at most" {
  expect moves_for([[-4], [8], [-4]]) == "[0, -4, 4]"
  expect moves_for([[5], [-5]]) == "no way" and moves_for([[-5], [5]]) == "no way"
}

test "one long move is better than two short ones" {
  expect moves_for([[1, 4], [0, -4], [0, -1]]) == "[0, 4, 0]"
}

test "a shorter move is better than a lower shelf" {
  expect moves_for([[-2, 1], [2, -1]]) == "[0, 1]"
}

test "at a tie the shelves are lower, comparing from the bottom" {
  expect moves_for([[0, -1], [1], [0, -1]]) == "[0, -1, 0]"
  expect moves_for([[-1, 1], [3, -3], [-2, 2]]) == "[0, -1, 2]"
}
