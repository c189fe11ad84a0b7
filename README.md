# Grocery Shelf Picture

A full-screen terminal program for planning one bay of a grocer's shelves. Move the shelves, place
blocks of products and widen them a facing (one front-row package) at a time. It works out how many
fit behind and above, colors each block by its days of supply, and suggests who should give up space
to whatever runs out before its next refill. It prints the picture and the changes from last week.

```
│┌──────────────┬─────────────┐                                                │
││*Maize meal 5 kg            ││Cake fl…││White sugar 2.5 …││Samp 1 kg     │   │
││2× 1.5d!                    ││1× 3.3d~││2× 4.0d          ││2× 8.0d+      │   │
┝━ Shelf 1 at 100 mm · 72.4 of 80 kg · 40 mm free ━━━━━━━━━━━━━━━━━━━━━━━━━━━━━┥
```

`2× 1.5d!` is two facings that last a day and a half. Red `!` runs out before the refill, yellow `~`
lasts less than a quarter past it, green is enough, and blue `+` lasts at least twice as long as it
has to. A `*` marks a member deal.

A bay that's over 1560 mm wide is printed in strips, each headed with its place from the left. A block
that crosses from one to the next has its name and figures in just one, and shows less if they don't fit.

## Running it

    stet build
    cp -r demo/bay tmp/bay
    tmp/main demo/products.csv tmp/bay            # plan the demo bay
    tmp/main demo/products.csv tmp/bay --print    # print its picture and changes
    tmp/main demo/products.csv tmp/new --width 900 --height 2100    # start an empty bay

Each bay has a folder, where its plan is saved as you work.

| Keys | |
|-|-|
| arrows, or `h` `j` `k` `l` | select a block or a shelf |
| `a` | add a product to the right of the selection |
| `+` `-` | widen or narrow the block by one facing |
| `[` `]` | hold one row fewer with a backstop, or one more |
| Shift-arrows, or `H` `J` `K` `L` | move the block |
| `x`, then `v` | take the block off, then put it down elsewhere |
| `u` `d` | move the shelf up or down by 25 mm |
| `n` `X` `e` | add a shelf, remove it, or edit its depth and weight limit |
| `t` | see what runs out and who could give up space. Page Down reads on, and Enter makes the trade |
| `b` | preview a balance of the whole bay. Enter makes it, and Escape closes it |
| `c` `p` | see the changes from last week, or save them with the picture as printout.txt |
| `w` | start a new week from this arrangement |
| `z` `?` `q` | undo, help, quit |

If the plan no longer fits the product file, the program lists what would have to come off, and asks.
`y` accepts that refit, and `q` leaves the plan as it was. Once any later changes are undone, `z` undoes
the refit too: the question comes back, and the saved plan goes back to the one that you opened.
Undo ends when you quit, so the next run can't take back anything from this one.

## If the saved plan is replaced while it's open
If a backup, a colleague's plan or a damaged file takes the place of plan.json, the program leaves it
alone. By your next change or `p`, the last row warns that your work isn't being saved, and `p` is
refused. Saving goes on if the plan that was there is put back. A plan that's only removed is written
again, at the latest when you quit.

If the other file is still there when the program ends, your plan goes in a new file beside it, such as
rescued-1.json, even if you changed nothing. The program names that file, and after `q` exits with 1.
To use the rescued plan, put it in place of the other while nobody has the bay open, or give it a folder
of its own:

    mv -i tmp/bay/plan.json tmp/bay/theirs.json && cp tmp/bay/rescued-1.json tmp/bay/plan.json
    mkdir tmp/mine && cp tmp/bay/rescued-1.json tmp/mine/plan.json    # or this

If that file can't be written, the plan is printed on the terminal. Copy it into a plan.json.

These limits are left:
- The file is checked just before each save replaces it. A plan that arrives in the instant between
  the two, or is still being copied then, can be overwritten with no warning.
- While the warning shows, your plan is only in memory, so a power cut or `kill -9` loses it.
- If you close the terminal, the plan is rescued but you won't see its name. Take the newest file.
- Once the folder itself has been replaced, a second copy of the program can open it. The first to save
  a change keeps plan.json, and the other's plan is rescued.

## Backstops
A block is filled to the back of its shelf. To keep a slow seller's front with less stock and weight,
`[` puts in a backstop, or moves it forward, so that every facing holds one row fewer. `]` allows one
more if the shelf can carry it, and takes the backstop out once that's all the shelf is deep enough for.
The selected block's line and its row in the printout say "backstop", and the change list says where
to set it.

A backstop stays with its block, even on another shelf or in a new week. Trades, balances and refits
count only the rows that it allows, and never adjust it. A new block has none.

## Balancing the bay
`b` works out one fix for the whole bay, and shows it first: how many shortages it cures, each shelf
and product that changes, and what would still run out. The arrows and Page Up and Down scroll it.
Enter makes it as one change, which one `z` takes back.

- It only widens and narrows blocks, never below one facing, and moves shelves. A shelf moves in steps
  of 25 mm, by at most 100 mm from where it stands now, and the bottom one stays.
- A product that lasts until its refill still does, and one that runs out loses no package.
- It goes down the shortages as `t` lists them, and cures each that it can along with those already
  chosen. To do that it moves the fewest shelves, and then the fewest millimeters.
- For a product on several shelves, only its lowest block gains or gives. Each of its other blocks must
  hold at least what it holds now, and is counted as holding just that, though its facings may change
  to make up for a layer. So `b` can miss a cure that needs more in a higher block, which `t` may find.

## The product file
It's CSV in UTF-8, with commas, or with semicolons and decimal commas. Don't group thousands.
It needs all ten of these columns, in any order, in capitals or not. Other columns are ignored, whatever
their headings. A file that lacks any of the ten, or has one twice, is refused, with a message that
names each one.

| Column | |
|-|-|
| `code`, `name` | each code appears once |
| `width_mm`, `height_mm`, `depth_mm`, `weight_g` | one package as it faces the aisle, in whole numbers |
| `max_stack` | how many may stand on top of each other, such as 1 for bottles, or blank for no limit |
| `daily_sales` | packages a day without the members' discount, to two decimal places |
| `member_lift_percent` | how much more sells with the discount, such as 40, or blank for no deal |
| `refill_days` | whole days between refills |

## How far to trust it
The screen goes by the product file as it was when the program started, so open the plan again after
you change that file. Until then you can edit and save, but `p` reads the file again, and writes no
printout if its products have changed or it can't be read. Products that came through a pipe can be read
just once, so `p` prints those as they came.

**Proved,** for every input. The proofs cover what's worked out. Which key does what, and how an answer
is worded, drawn or printed, are only tested.
- A capacity counts whole packages only, and all that fit within the stack limit and the backstop. It
  never has more rows than the backstop allows. A product's stock is the total of its blocks.
- In this week's arrangement, the packages always fit and no shelf is over its weight limit when full.
  Each change is checked as it's made, and that check is proved to accept exactly what fits.
- A product is rated as running out exactly when its stock is less than it sells before its refill,
  with the lift. Its days are rounded down to a tenth, and the other ratings change where this page
  says.
- The list of shortages has each placed product that runs out, once, and nothing else, with member
  deals first. Their order by days is only tested.
- A suggested trade fits, adds to the short product's stock and changes just one shelf. Any product
  that loses packages is one of its donors, and still lasts until its refill. It moves no backstop, and
  a block that it starts has none. That a trade is found whenever one shelf can spare a facing, who
  gives first, and the numbers shown with it, are only tested.
- A balance never makes a product run out, and takes no package from one that already does. Every
  shelf keeps the same products in the same order, with their backstops, and moves only as far as this
  page says. That it fits is checked each time, before the preview. What it cures is only tested.
- Opening a balance's preview changes no plan, and does nothing while a refit waits. The preview is
  right about which shelves move and what still runs out. Accepting it makes just that balance, as one
  change, or leaves nothing to undo if nothing would change. Its list of products that change, its
  count of cures, and that Enter accepts the one on the screen are only tested.
- The steps of the change list find the shelves and blocks that they name, and give exactly this week's
  shelves, blocks, facings and backstops. The list is never empty if any of those has changed. That it
  replaces packages whose size or weight has changed, takes off rows and layers that have to go, and
  is safe between steps is only tested: see the packer below.
- An edit changes just the block or shelf that it's given, and is refused only if the result wouldn't
  fit, or if a shelf to be removed isn't empty. A block that's widened, narrowed or moved keeps its
  backstop. That it does so through `x` and `v`, where a new shelf goes and when it's refused, and how
  many rows `[` and `]` ask for or when they refuse to, are only tested.
- A refused edit leaves the plan alone, and one undo takes back any edit, trade, balance, new week or
  accepted refit. With nothing left to undo, the plan to be saved is the one that was opened.
- A refit moves no shelf or backstop, and adds, widens or reorders no block. It leaves alone a shelf
  that still fits, and takes facings from a block only if there's no room for another. That it finds an
  answer whenever the shelves themselves are possible, and that its question lists every change, are
  only tested.
- Opening a plan doesn't change it, and it waits for a refit exactly when it no longer fits. Reading it
  from its file, and that only `y` ends the wait, are only tested.
- A save writes the plan on the screen, or while a refit waits, the plan that was opened. A write that
  fails is never counted as a save. `--print` writes no file.
- A save goes ahead only if it found no file, or a plan that the program itself last read or wrote, or
  tried to. A rescue only makes a new file, and writes the plan that it's given. The warning, the refusal
  of `p`, and that your plan is rescued or written back at the end, are only tested.
- `p` and `--print` picture only this week's shelves of the plan to be saved, and only if they fit.
- `p` saves a sheet only after reading the products again and finding them the same. That it skips this
  just for a pipe, and that it does print when they're the same, are only tested.

**Tested by a simulated packer,** who reads only the printed sheet and starts from full shelves. On
generated pairs of weeks, with shelves of several depths and limits, and packages and backstops that
change between the weeks, the words lead to exactly the new arrangement, and after no step is a shelf
overloaded or a package without room. That supposes that the bay matched the picture when the week was
started, and that nobody refills halfway through, which the sheet forbids.

**Tested against a slow balance,** which tries every set of heights on generated bays of up to four
shelves: who is cured, where the shelves go and which blocks give. None of those choices is proved.

**Also only tested:** reading products, and refusing a file that lacks or repeats a column; the keys,
the picture and the printout, and that no strip cuts a figure; that every step and every line of a trade
can be read on the screen; that a new week keeps its packages; that a saved plan reads back the same;
and when it's saved, through undos, signals, a full disk, a power cut and a second copy of the program.

**Checked as it runs:** indexes and arithmetic that the compiler couldn't prove safe. The proofs are
about calls that return, so they don't rule out a panic from one of those checks.
