# Reviews
The three bugs below have since been fixed, and so have the questions on a corrected product file and
on a wide bay's printout. On the other questions, the owner has decided that the program stays as it is.

## 2027-01-08, of commit 2c9c0c9
I ran the built program on a terminal, and tried:
- 200 random sessions of about 230 actions each, backstops included, against a model of my own. It
  checked every block's figures, the shortages, and room and weight after each of 3,089 printed steps.
  Undoing a further session gave the saved plan back. Nothing differed, and nothing panicked.
- Over 100 product files: separators, decimal marks, encodings, quotes, short rows and odd names.
- A plan that's cut short, linked, replaced or removed, a second copy, a pipe and a full output.
- Typing ahead, pasting, ties, crowded dialogs, and screens from 40 by 12 to 120 by 30.
- 33,000 blocks from 50,000 products. Opening it and using `t`, `c`, `a`, `b` or `p` took 2.3 s at most.

I found no wrong capacity, weight, rating or step, and no bug in backstops.

### Bugs, worst first
**1. If the plan's file is replaced while it's open, work is lost without a word.** A restored backup
or a colleague's copy would do that. Each case starts by opening a copy of demo/bay.
- Press `-`, which narrows the maize meal to 1, and wait a second. Copy demo/bay/plan.json over the
  plan, and press `p` and `q`. It exits with 0 and no message. The printout has 1 facing, but the saved
  plan has 2. If the file is removed instead, it exits with 0 and leaves no plan at all.
- Replace plan.json with one in which the curry powder is 1 wide, and press `-` and `q`. The curry is
  3 wide again in the file, and nothing said that another plan was overwritten.
- Rename the folder, and copy it back to its old name. A second copy of the program now opens it. In
  that one press `k`, `x` and `q`, and then in the first `-` and `q`. Both exit with 0, and the block
  that was taken off is back.

In each case she should be told, or keep her work. NOTES.md's rule 6 is "My plan is never lost or
changed without my being told", and it also says that only one copy can have a plan open.

**2. The keys can't show all of a long trade, though Enter makes it.** At 80 by 24, take a bay 840 mm
wide and 800 high, with shelves at 100 and 450 mm, 450 deep and rated for 80 kg. Its products are these,
in README.md's order of columns, with N from 1 to 7:

    T,Toilet rolls 18 pack,280,250,150,2000,1,9,50,3
    DN,Robertsons spice refill box no. N,40,100,50,50,1,0.1,,7
    SN,Short N,100,100,50,50,1,20,,7

Shelf 1 has T, 1 wide, and each D, 2 wide. Shelf 2 has each S, 1 wide. Press `t`. The box ends partway
through the sixth donor, with a scroll bar and no line of keys. Down, Page Down and End choose another
product, and Tab doesn't help. Only a mouse wheel shows the seventh donor, but Enter narrows all seven.
Every donor should be readable by keys, since SPEC.md asks for a program that reads single keys and
suggests who should give up space.

**3. Two other columns with the same heading get the product file refused.** Add two empty columns,
headed `Notes` and `notes`, to the demo's file. It should print the demo's sheet, since README.md says
"Other columns are ignored". It exits with 1 and "two columns have the same name, on line 1", which
doesn't say which.

### For the owner to decide
- **Should a corrected product file be noticed while the plan is open?** Open the demo, change the
  jam's weight to 900 g in the file, and press `p`. It says "ready to print", for a plan that now
  overloads shelf 3. `--print` refuses the same plan, since it reads the file afresh.
- **Should shortages within a tenth of a day count as a tie?** They do, and then their places on the
  shelves decide who is cured. Apples and bread each hold 4, sell 4.01 and 4.44 a day and are refilled
  daily, with room for one more facing. Both show `0.9d!`. `b` cures whichever is on the left, though
  the bread runs out over two hours sooner. Donors tie in the same way.
- **Should `t` and `b` say when a backstop causes a shortage?** With one facing held to 1 row of 4, and
  7 sold a day, `b` says "Nothing can be cured" in a bay four facings wide. `t` offers facings for a
  product that's held back, and doesn't mention `]`.
- **What should the packer do with a backstop that's past the back of its shelf?** Move a block with
  a backstop at 5 to a shelf that's 3 rows deep. The step says "with a backstop at 5 deep", which can't
  be clipped there, while the table says 3 deep and "backstop".
- **Is it enough that a very narrow block is only in the tables?** One facing of a 6 mm product that
  runs out wasn't drawn in a 1200 mm bay, so the picture had no `!`. NOTES.md allows that.
- **Should a plan with no record of last week's packages say so?** In one, narrowing the jam's package
  to 70 mm gave no step to replace the old jars, where the demo gives two. NOTES.md allows that.

## 2027-01-08, a second review, of commit d7f52dd
The code hasn't changed since the review above, so its three bugs stand. I looked elsewhere, and
**found no new bug.** I ran the built program on a terminal, and tried:
- What it chooses, on 2,000 random bays of up to five shelves, with backstops and products on several
  shelves. All 1,530 refits, 1,522 trades and 763 balances matched a model of my own, which tries every
  set of heights, and so did each case with nothing to do. I took the breaking of ties from the code.
- Closing the terminal, four signals, Ctrl-C and Ctrl-Z, each just after an edit. The edit was always
  saved. A save that failed was reported, and 10,000 edits and undos gave the plan back.
- 60 sessions of random keys, clicks and resizes, from 1 by 1 to 300 by 100. Nothing panicked. At nine
  sizes of screen, editing keys and clicks didn't get past the refit question.
- 37 spellings of a number in four columns, a product file pasted in twice, a row of totals, headings
  that resemble the ten, barcodes, long names, odd paths and time zones, and 300 made-up last weeks.

### For the owner to decide
- **Should the packer be told to unload a shelf before changing it?** In the demo, start a new week
  and rate shelf 3 for 90 kg. The only step is "swap it for one 450 mm deep for 90 kg", with 76.8 kg of
  goods still on it.
- **May the change list move shelves that she didn't?** Shelves at 100 and 450 mm each have four
  products, weighing 48 kg in all, and she swaps their products. The list takes out the upper shelf,
  raises the full lower one by 350 mm, and puts in another under it. That's 11 steps in place of 16, but
  NOTES.md says that "a block that moves is taken off and put on again".
- **Should a wide bay's printout avoid cutting through a figure?** In a bay 1800 mm wide, put 8 facings
  of a 105 mm product, and then 4 of a 100 mm one that lasts `10.6d!`. The picture comes in two strips,
  one under the other. The first ends with `4× 1`, and the second starts with `0.6d!`. The table is
  right, but neither the sheet nor README.md says that the strips join.
- **Should `a` show codes, and put an exact one first?** List 11001, "Robertsons Spice Refill Box
  Original Blend Chicken 84 g", and then 1001, the same with "Steak". Type `a` and `1001`. The two rows
  look the same, since both are cut at "Ble…", and Enter places the chicken.
- **Should typing in `e` replace the old number?** In the demo, `e`, Tab, `60` and Enter rate shelf 1
  for 8060 kg. The screen shows that, but nothing asks, and the limit then protects nothing.
- **Should a higher stack limit be a change?** Start a week with the rooibos's `max_stack` at 2, and
  then blank it. Its table goes from 2 high to 4, and the sheet says "Nothing has changed since last
  week." Lowering the limit does give a step. README.md names this gap.
- **Should sales of `2,000` between semicolons be refused?** They're read as 2 a day without a word,
  though `2.000` is refused there as unclear. README.md does say not to group thousands.
- **Should a balance leave an empty shelf some room?** A bay 400 mm wide and 500 high has shelves at
  100, 325 and 475 mm. Only the lowest has a product: four facings of 100 mm cubes, 4 deep, that need 40.
  `b` raises shelf 2 to 425 mm, and its preview doesn't say that this leaves it 25 mm of headroom.
