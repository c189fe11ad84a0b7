# Grocery Shelf Picture

A full-screen terminal program for planning one bay of a grocer's shelves. Move the shelves, place
blocks of products and widen them a facing (one front-row package) at a time. It works out how many
fit behind and above, colors each block by its days of supply, and suggests who should give up space
to whatever runs out before its next refill. It prints the picture and the changes from last week.

```
│┌──────────────┬─────────────┐                                                │
││*Maize meal 5 kg            ││Cake fl…││White sugar 2.5 …││Samp 1 kg     │   │
││2× 1.5d!                    ││1× 3.3d~││2× 4.0d          ││2× 8.0d+      │   │
┝━ Shelf 1 at 100 mm · 72.4 of 80 kg · 40 mm free ━━━━━━━━━━━━━━━━━━━━━━━━━━━━━┥
```

`2× 1.5d!` is two facings that last a day and a half. Red `!` runs out before the refill, yellow `~`
lasts less than a quarter past it, green is enough, and blue `+` lasts at least twice as long as it
has to. A `*` marks a member deal.

## Running it

    stet build
    cp -r demo/bay tmp/bay
    tmp/main demo/products.csv tmp/bay            # plan the demo bay
    tmp/main demo/products.csv tmp/bay --print    # print its picture and changes
    tmp/main demo/products.csv tmp/new --width 900 --height 2100    # start an empty bay

Each bay has a folder, where its plan is saved as you work.

| Keys | |
|-|-|
| arrows, or `h` `j` `k` `l` | select a block or a shelf |
| `a` | add a product to the right of the selection |
| `+` `-` | widen or narrow the block by one facing |
| Shift-arrows, or `H` `J` `K` `L` | move the block |
| `x`, then `v` | take the block off, then put it down elsewhere |
| `u` `d` | move the shelf up or down by 25 mm |
| `n` `X` `e` | add a shelf, remove it, or edit its depth and weight limit |
| `t` | see what runs out and who could give up space. Enter makes the trade |
| `c` `p` | see the changes from last week, or save them with the picture as printout.txt |
| `w` | start a new week from this arrangement |
| `z` `?` `q` | undo, help, quit |

## The product file
It's CSV in UTF-8, with commas, or with semicolons and decimal commas. Other columns are ignored.

| Column | |
|-|-|
| `code`, `name` | each code appears once |
| `width_mm`, `height_mm`, `depth_mm`, `weight_g` | one package as it faces the aisle, in whole numbers |
| `max_stack` | optional: how many may stand on top of each other, such as 1 for bottles |
| `daily_sales` | packages a day without the members' discount, to two decimal places |
| `member_lift_percent` | optional: how much more sells with the discount, such as 40 |
| `refill_days` | whole days between refills |

## How far to trust it
**Proved,** for every input:
- A capacity counts whole packages only, and all that fit within the stack limit. A product's stock
  is the total of its blocks.
- In every arrangement of this week that the program holds, the packages fit and no shelf is over its
  weight limit when full. Each change is checked as it's made, and that check is proved to accept
  exactly what fits.
- A product is rated as running out exactly when its stock is less than it sells before its refill,
  with the lift.
- The steps of the change list can each be followed, and give exactly the new arrangement. Putting
  them into words is only tested.

**Checked on every suggestion,** by a check that's proved: a trade adds to the short product's stock,
and any product that loses packages still lasts until its refill.

**Only tested:** that a trade is found whenever one shelf's blocks can spare a facing; that the
change list's order always leaves room for the next step; the other colors, the days shown and the
list of shortages; reading products; refitting; the keys, the picture and the printout; and saving,
through signals, a full disk, a power cut and a second copy of the program.
