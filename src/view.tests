import ./samples { shelf }
import ./screen { Screen, down, left, right, up }

fn sample(size: (Int, Int) = (80, 24)) -> Screen {
  Screen([shelf(100, "M2 O1 B1"), shelf(500, "B4 T1"), shelf(800)], size)
}

test "the screen counts the shortages, and explains the selected block" {
  screen = sample()
  expect screen.shows("2 running out (1 *member deal)")
  expect screen.shows("*Maize  2 wide × 2 deep × 1 high = 4  200×300×150 mm")
  expect screen.shows("1.3d!  3.0 a day with members' +50%, so 6 in 2 days. The lift empties it.")
}

test "the arrows go to the next block, or the one straight above or below" {
  var screen = sample()
  screen.press("{left}{down}{right}")
  expect screen.shows("Oil  1 wide")
  screen.press(up)
  expect screen.shows("Tea  1 wide")
  screen.press("{right}{down}{right}{right}")
  expect screen.shows("Beans  1 wide × 4 deep × 2 high = 8, and 32 elsewhere")
  screen.press("{up}{up}{up}")
  expect screen.shows("This shelf is empty, with 200 mm of headroom.")
}

test "a wide screen lists the shortages" {
  expect sample((120, 30)).shows("Running out") and not sample().shows("Running out")
}

test "a screen of any size can be drawn" (columns: u8, rows: u8) {
  _ = sample((Int(columns), Int(rows)))
}
