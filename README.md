# Grocery Shelf Picture

This is a full-screen terminal program for a grocer's merchandiser. It helps her plan one bay of shelves
so that products don't run out before their next refill, above all the ones that members come in for.

You give it a file of package sizes and daily sales. You then move the shelves, place blocks of products
and widen each block a facing at a time. A facing is one front-row package, with all that stands behind
and above it. The program works out how long each product lasts, and suggests who should give up space
to those that run out. It prints a sheet for the packer, with the picture and the changes from last week.

## Try it on the demo
Run these commands from the top of this project, in a terminal of at least 80 columns by 24 rows. They
build the program and open a fresh copy of the demo's bay.

    stet build
    cp -r demo/bay tmp/
    tmp/main demo/products.csv tmp/bay

1. The top row says `7 running out (6 *deals)`. Press `t` to list those shortages.
2. Press Down to reach the sunflower oil. The program suggests a trade, in which `Brown vinegar 750 ml
   gives up 1` facing. Press Enter to make the trade, and Escape to close the list.
3. Press `b` to preview a balance of the whole bay. It says `Cures 4 of 6 shortages`. Press Enter to make
   it. Now only the maize meal and the rice run out.
4. Press `p` to save the sheet as tmp/bay/printout.txt, and then `q` to quit. The plan is saved as you work.

The sheet is plain text, so you can send that file to any printer. This command shows it on the terminal:

    tmp/main demo/products.csv tmp/bay --print

It has the picture, a table for each shelf and the two shortages. It ends with the change list, which has
the steps that turn last week's bay into this one. The first is:

    [ ] 1. Shelf 2, place 3: narrow Brown vinegar 750 ml [2002] from 2 to 1.

## Reading the picture
```
│┌──────────────┬─────────────┐                                                │
││*Maize meal 5 kg            ││Cake fl…││White sugar 2.5 …││Samp 1 kg     │   │
││2× 1.5d!                    ││1× 3.3d~││2× 4.0d          ││2× 8.0d+      │   │
┝━ Shelf 1 at 100 mm · 72.4 of 80 kg · 40 mm free ━━━━━━━━━━━━━━━━━━━━━━━━━━━━━┥
```

`2× 1.5d!` means two facings that last a day and a half, rounded down to a tenth. A red block with `!`
runs out before its refill, and a yellow one with `~` lasts less than a quarter past it. A green one has
enough, and a blue one with `+` lasts at least twice as long as it has to. A `*` marks a member deal.

## Your product file
Save your products from a spreadsheet as CSV in UTF-8, as in demo/products.csv. Commas, semicolons, tabs
or `|` may separate the cells. With semicolons, sales may have a decimal comma. Don't group thousands.

The file needs all ten of these columns, in any order, in capitals or not. Other columns are ignored,
whatever their headings. A file that lacks any of the ten, or has one twice, is refused, with a message
that names each one.

| Column | |
|-|-|
| `code`, `name` | each code appears once |
| `width_mm`, `height_mm`, `depth_mm`, `weight_g` | one package as it faces the aisle, in whole numbers |
| `max_stack` | how many may stand on top of each other, such as 1 for bottles, or blank for no limit |
| `daily_sales` | packages a day without the members' discount, to two decimal places |
| `member_lift_percent` | how much more sells with the discount, such as 40, or blank for no deal |
| `refill_days` | whole days between refills |

## Planning your own bay
Each bay has a folder, where its plan is saved as plan.json. To start an empty bay, name your product
file and a new folder, and give the bay's inside size in millimeters:

    tmp/main demo/products.csv tmp/new --width 900 --height 2100

Press `a` to place each product. Once the bay in the shop matches the picture, press `w` to start a new
week, so that the next change list counts from there.

| Keys | |
|-|-|
| arrows, or `h` `j` `k` `l` | select a block or a shelf |
| `a` | add a product to the right of the selection |
| `+` (or `=`), `-` | widen or narrow the block by one facing |
| `[` `]` | hold one row fewer with a backstop, or one more |
| Shift-arrows, or `H` `J` `K` `L` | move the block |
| `x` (or Delete), then `v` | take the block off, then put it down elsewhere |
| `u` `d` | move the shelf up or down by 25 mm |
| `n` `X` `e` | add a shelf, remove it, or edit its depth and weight limit |
| `t` | see what runs out and who could give up space. Page Down reads on, and Enter makes the trade |
| `b` | preview a balance of the whole bay. Enter makes it, and Escape closes it |
| `c` `p` | see the changes from last week, or save them with the picture as printout.txt |
| `w` | start a new week from this arrangement |
| `z` `?` `q` | undo, help, quit |

Undo ends when you quit, so the next run can't take back anything from this one.

### Balancing the bay
`b` works out one fix for the whole bay, and shows it first: how many shortages it cures, each shelf
and product that changes, and what would still run out. The arrows and Page Up and Down scroll it.
Enter makes it as one change, which one `z` takes back.

- It only widens and narrows blocks, never below one facing, and moves shelves. A shelf moves in steps
  of 25 mm, by at most 100 mm from where it stands now, and the bottom one stays.
- A product that lasts until its refill still does, and one that runs out loses no package.
- It goes down the shortages as `t` lists them, and cures each that it can along with those already
  chosen. To do that it moves the fewest shelves, and then the fewest millimeters.
- For a product on several shelves, only its lowest block gains or gives. Each of its other blocks must
  hold at least what it holds now, and is counted as holding just that, though its facings may change
  to make up for a layer. So `b` can miss a cure that needs more in a higher block, which `t` may find.

### Backstops
A block is filled to the back of its shelf. To keep a slow seller's front with less stock and weight,
`[` puts in a backstop, or moves it forward, so that every facing holds one row fewer. `]` allows one
more if the shelf can carry it, and takes the backstop out once that's all the shelf is deep enough for.
The selected block's line and its row in the printout say "backstop", and the change list says where
to set it.

A backstop stays with its block, even on another shelf or in a new week. Trades, balances and refits
count only the rows that it allows, and never adjust it. A new block has none.

### Printing a wide bay
A bay that's over 1560 mm wide is printed in strips, each headed with its place from the left. A block
that crosses from one to the next has its name and figures in just one, and shows less if they don't fit.

## What could mislead you
- **No step of the change list says to unload a shelf** that's moved or swapped, though it may be full.
  The list may also move a loaded shelf that you didn't, where that saves moving its blocks.
- **A higher stack limit gives no step.** The sheet's table shows the taller stacks, but its change list
  may say that nothing has changed.
- **Typing in `e` adds to the old number,** so `60` after `80` rates the shelf for 8060 kg, and nothing
  asks whether you meant that. Clear the field first, with Backspace or Ctrl-U.
- **Sales of `2,000` between semicolons are read as 2** a day, with no warning. Write `2000`.
- **`a` shows no codes, and doesn't put an exact one first.** Typing `1001` also finds 11001, and two
  long names that are cut short can look the same.

## When the product file changes
The screen goes by the product file as it was when the program started, so open the plan again after
you change that file. Until then you can edit and save, but `p` reads the file again, and writes no
printout if its products have changed or it can't be read. Products that came through a pipe can be read
just once, so `p` prints those as they came.

If you open a plan that no longer fits the product file, the program lists what would have to come off,
and asks. `y` accepts that refit, and `q` leaves the plan as it was. Once any later changes are undone,
`z` undoes the refit too: the question comes back, and the saved plan goes back to the one that you opened.

## If the saved plan is replaced while it's open
If a backup, a colleague's plan or a damaged file takes the place of plan.json, the program leaves it
alone. By your next change or `p`, the last row warns that your work isn't being saved, and `p` is
refused. Saving goes on if the plan that was there is put back. A plan that's only removed is written
again, at the latest when you quit.

If the other file is still there when the program ends, your plan goes in a new file beside it, such as
rescued-1.json, even if you changed nothing. The program names that file, and after `q` exits with 1.
To use the rescued plan, put it in place of the other while nobody has the bay open, or give it a folder
of its own:

    mv -i tmp/bay/plan.json tmp/bay/theirs.json && cp tmp/bay/rescued-1.json tmp/bay/plan.json
    mkdir tmp/mine && cp tmp/bay/rescued-1.json tmp/mine/plan.json    # or this

If that file can't be written, the plan is printed on the terminal. Copy it into a plan.json.

These limits are left:
- The file is checked just before each save replaces it. A plan that arrives in the instant between
  the two, or is still being copied then, can be overwritten with no warning.
- While the warning shows, your plan is only in memory, so a power cut or `kill -9` loses it.
- If you close the terminal, the plan is rescued but you won't see its name. Take the newest file.
- Once the folder itself has been replaced, a second copy of the program can open it. The first to save
  a change keeps plan.json, and the other's plan is rescued.

## What is proved
Everything in this list is proved for every input. It's all about what the program works out, and not
about which key does what, or how an answer is worded or drawn.

- **Capacity.** A capacity counts whole packages only, and all that fit within the stack limit and the
  backstop. A product's stock is the total of its blocks.
- **Fit.** In this week's arrangement, every package has room, no shelf is over its weight limit when
  it's full, and no product has two blocks on one shelf. Each change is checked as it's made, and that
  check is proved to accept exactly what fits.
- **Shortages.** A product is rated as running out exactly when its stock is less than it sells before
  its refill, with the lift. Its days and its other ratings are as this page says. The list of shortages
  has each placed product that runs out, once, and nothing else, with member deals first.
- **Trades.** A suggested trade fits, adds to the short product's stock and changes just one shelf. Any
  product that loses packages is one of its donors, and still lasts until its refill. It moves no
  backstop, and a block that it starts has none.
- **Balances.** A balance never makes a product run out, and takes no package from one that already does.
  Every shelf keeps the same products in the same order, with their backstops, and moves only as far as
  this page says.
- **Previews.** Opening a balance's preview changes no plan, and does nothing while a refit waits. The
  preview is right about which shelves move and what still runs out. Accepting it makes just that
  balance, as one change, or leaves nothing to undo if nothing would change.
- **The change list.** Its steps find the shelves and blocks that they name, and give exactly this
  week's shelves, blocks, facings and backstops. It's never empty if any of those has changed.
- **Edits.** An edit changes just the block or shelf that it's given. Widening or narrowing a block, or
  moving it in one step, keeps its backstop. Placing, widening, moving or taking off a block, narrowing
  one of several facings, and moving or changing a shelf are refused only if the result wouldn't fit.
  So is removing an empty shelf, if it isn't the only one.
- **Undo.** An edit that doesn't fit leaves the plan alone. One undo takes back any edit, trade, balance,
  new week or accepted refit. With nothing left to undo, the plan to be saved is the one that was opened.
- **Refits.** Opening a plan doesn't change it, and it waits for a refit exactly when it no longer fits.
  A refit moves no shelf or backstop, and adds, widens or reorders no block. It leaves alone a shelf that
  still fits, and takes facings from a listed product's block only if there's no room for another.
- **Saving.** A save writes the plan on the screen, or while a refit waits, the plan that was opened. It
  writes only if it found no file, or a plan that the program itself last read or wrote, or tried to. A
  write that fails is never counted as a save. A rescue only makes a new file, with the plan it's given.
- **Printing.** `p` and `--print` picture only this week's shelves of the plan to be saved, and only if
  they fit. `--print` writes no file. When `p` is given a product file to check, it saves a sheet only
  after reading the products again and finding them the same.

## What is only tested
Nothing in this list is proved. It's tested on examples, and much of it on generated cases too.

- **The product file.** Tests cover reading it, and refusing one that lacks or repeats a column.
- **The screen and the sheet.** Tests cover what each key does, and all that's worded, drawn or printed.
  They check that no strip cuts a figure, and that every step and every line of a trade can be read.
- **Shortages and trades.** Tests cover the shortages' order by days, that a trade is found whenever one
  shelf can spare a facing, who gives first, and the numbers that are shown with it.
- **Balances.** Who is cured, where the shelves go and which blocks give are compared with a slow
  balance, which tries every set of heights on generated bays of up to four shelves.
- **Previews.** Tests cover the list of products that change, the count of cures, and that Enter accepts
  the balance that's on the screen.
- **The change list.** A simulated packer starts from full shelves and reads only the printed sheet, on
  generated pairs of weeks in which shelves, packages and backstops change. The words have to lead to
  exactly the new arrangement, with changed packages replaced and spare rows and layers taken off. After
  no step may a shelf be overloaded, or a package be without room. That supposes that the bay matched
  the picture when the week was started, and that nobody refills halfway through, which the sheet forbids.
- **Edits.** Tests cover where a new shelf goes and when it's refused, how many rows `[` and `]` ask for
  and when they refuse, and that a backstop lasts through `x` and `v`.
- **Refits.** Tests check that a refit finds an answer whenever the shelves themselves are possible, that
  its question lists every change, and that only `y` accepts it.
- **Saving.** Tests check that a saved plan reads back the same, and that a new week keeps its packages.
  They cover when it's saved, through undos, signals, a full disk, a power cut and a second copy of the
  program. They also cover the warning, and that your plan is rescued or written back at the end.
- **Printing.** Tests check that `p` is given the product file unless that's a pipe, that it does print
  when the products are the same, and that it's refused while the saved plan is replaced.

## What is checked as it runs
That a balance fits is checked each time, before its preview. So are any indexes and sums that the
compiler couldn't prove safe. The proofs are about work that finishes, so they don't rule out that one of
these checks fails, and stops that work with an error.
