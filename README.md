# gridformula
Price lists and allowance tables start from a formula and then collect hand edits. This Stet package finds the formula again, and shows you the cells that depart from it, which is where to look for mistakes.

You give it a grid of amounts, and any roundings that may have been used. The grid has *axes*, such as Size and Paper, and each axis has *labels*, such as A4 and A3. You get back a base, an adjustment for each label, a few rules for whole *blocks* of cells, and a list of *exceptions*. The adjustments either all add or all multiply. The package also finds a fee, a minimum and a maximum, without being told that they're there. If it finds nothing shorter than your grid, you get the grid back.

It's proved that the result gives back each of your amounts exactly. That it finds the formula that you really used is only tested, and "What to expect" says where it falls short.

## Trying it
In this folder, run `stet run demo/main.stet`. It reads a print shop's price list from demo/prices.csv, and prints this:

    56 prices come down to 21 entries.

    Base: 12.50
    Size: A4 ×1.4, A3 ×2.15, A2 ×3.3, A1 ×5.2
    Paper: Gloss ×1.12, Canvas ×1.85
    Delivery: Post ×1.1, Express ×1.35, Overseas ×1.6
    Where Size is A2 or A1, and Delivery is Overseas: ×1.2
    Round (ties away from zero) to a multiple of 0.05
    Where Size is A5, and Paper is Canvas: blank
    Exception: A4 / Canvas / Express is 4.37, but the formula gives 43.70 (perhaps a misplaced decimal point)
    Exception: A3 / Gloss / Post is 31.30, but the formula gives 33.10 (perhaps two digits swapped)
    Exception: A1 / Matte / Pickup is 59.95, but the formula gives 65.00

A tariff with a fee and limits ends like this. The lines apply from the top down, so a *flat* block, which gives all of its cells one amount, may be outside the limits.

    Fee: +4.50
    Round (ties away from zero) to a multiple of 0.05
    Minimum: 6.99
    Maximum: 79.99
    Where Zone is Z5, and Service is Night: exactly 120.00
    Exception: 1kg / Z1 / Std is 5.30, but the formula gives 6.99 (below the minimum)

## Using it
Add the package to your project with `stet add PATH/TO/THIS/FOLDER local/gridformula`. Then put this in src/main.stet, and run it with `stet run src/main.stet`.

```stet
import local/gridformula { Axis, Grid, Rounding, explain }

fn main() {
  axes = [
    Axis { name: "Grade", labels: ["Junior", "Senior", "Lead"] },
    Axis { name: "City", labels: ["Leeds", "Bristol", "Oxford", "London"] },
  ]

  // Amounts are in the smallest unit, row by row, and a blank is none.
  amounts: List<Int?> = [
    10_000, 12_000, 14_500, 20_000,
    13_700, none, 12_800, 23_700,
    16_000, 18_000, 20_500, 26_000,
  ]

  grid = Grid(axes, amounts, places: 2)
  description = explain(grid, [Rounding { step: 50 }])
  Console.print("{description}")

  if description is :rules(rules) {
    for exception in rules.exceptions() {
      Console.print("Check {exception.labels.join(", ")}: expected {exception.expected}")
    }
  }
}
```

It prints the rules, and then the one cell to check:

    Base: 100.00
    Grade: Senior +37.00, Lead +60.00
    City: Bristol +20.00, Oxford +45.00, London +100.00
    Round (ties away from zero) to a multiple of 0.01
    Where Grade is Senior, and City is Bristol: blank
    Exception: Senior / Oxford is 128.00, but the formula gives 182.00 (perhaps two digits swapped)
    Check Senior, Oxford: expected 18200

Those adjustments are measured from Junior and from Leeds. To measure them from other labels, name a *starting label* for any of the axes. Add `Start` and `explain_from` to the import, and put these lines at the end of `main`, before its closing brace.

```stet
  starts = [Start { axis: "Grade", label: "Senior" }, Start { axis: "City", label: "Bristol" }]
  explanation = explain_from(grid, starts, [Rounding { step: 50 }])
  Console.print("{explanation.description}")
  for start in starts {
    if not explanation.used.has(start) { Console.print("Couldn't start from {start.label}") }
  }
```

They print the same rules from your labels. The base is now the formula's amount for Senior in Bristol, even though that cell is blank:

    Base: 157.00
    Grade: Junior -37.00, Lead +23.00
    City: Leeds -20.00, Oxford +25.00, London +80.00
    Round (ties away from zero) to a multiple of 0.01
    Where Grade is Senior, and City is Bristol: blank
    Exception: Senior / Oxford is 128.00, but the formula gives 182.00 (perhaps two digits swapped)

| Call | What it does |
|-|-|
| `Grid(axes, amounts, places)` | Makes a grid with any number of axes. The last one changes fastest. `places` is for printing. |
| `Grid.from_rows(axis_names, rows, places)` | Makes one from `Row { labels, amount }`s in any order. A cell with no row is blank. It refuses labels that make more than `max_cells` cells, which is ten million unless you pass another. |
| `Rounding { step, mode, ending }` | A rounding that may have been used. In cents, `{ step: 5 }` is to the nearest five, and `{ step: 100, mode: :ceiling, ending: 99 }` is up to the next x.99. |
| `explain(grid, roundings)` | Returns `:rules(rules)`, or `:original(grid)` if nothing shorter was found. It tries adding and multiplying, with each rounding and with plain rounding to the smallest unit. Either result prints as text, and has `to_grid()`. |
| `explain_from(grid, starts, roundings)` | The same, measured from each `Start { axis, label }`. It returns the `description`, and the starts that were `used`, in the order of the axes. |
| `rules.formula` | The `kind`, `base`, `adjustments` (by axis and label), `blocks` and `rounding`. A block either adjusts its cells again or gives them a flat amount. |
| `rules.formula.fee`, `rules.formula.limits` | The fee, which is 0 if there's none, and the `minimum` and `maximum`, each of which may be none. |
| `rules.exceptions()` | Each has its `labels`, its `amount`, what the whole formula gives there as `expected`, and a `slip()` if it looks like a typing mistake. Outside the flat blocks, `beyond` is `:minimum` or `:maximum` if the amount is beyond that limit. |
| `rules.held_by(cell)` | The limit that holds a cell's amount, if any. The amount is outside the flat blocks, equals the limit, and would have been beyond it. |
| `rules.before_limits(cell)` | What the formula gave once it was rounded, before any limit or flat block, or none for a blank. For a cell that the maximum holds, this less the amount is what the cap saves. |
| `rules.amount(cell)` | One amount, or none for a blank. `rules.layout.find(labels)` gives the cell. |
| `rules.blank_blocks()` | The blank cells, gathered into blocks. |
| `rules.size()`, `grid.size()` | How many entries each takes to write. NOTES.md says how they're counted. |

Making a grid fails with a `GridError` if names repeat, counts don't match or rows disagree. `explain_from` fails with a `StartError` for an unknown axis, an unknown label or two different labels for one axis, and it says which name is wrong.

## What to expect
The search is a heuristic, so shorter rules may exist. That's likeliest on a small grid with several overlapping blocks. These are the known limits, grouped by what you'd see, with the commonest first. A *step* is one step of the rounding, a *sum* is a formula that adds, and a *product* is one that multiplies. The rates come from generated grids.

### A correct amount is listed as an exception
- A real rule for just a few cells, or for a few scattered along one row, looks like hand edits. So may a block that's only a label or two wide, where exceptions are shorter or it could be coincidence.
- A list that was rounded twice, as when tax is added to rounded prices, gets many exceptions of one step.
- Where unrounded labels cross in a sum, rules with plain rounding and made-up blocks may really be shorter than your own. They then win, and can blame correct amounts and leave unrounded ones out. With a step of 1.00, correct amounts are blamed in up to 1 in 8 lists of 10 by 8, in up to 3 in 5 of 6 by 5 by 5, and in under 1 in 100 of 20 by 10. A smaller step makes it commoner, and with 0.05 it's most lists of each of those sizes.
- Blocks that overlap can get correct amounts blamed, even on a large grid.
- A block that's at least three labels wide is found if it moves its amounts by a step or more. A fainter one may be missed, even on a large grid. So may one of about a step that's nearly the same as an edit or two, which happens to about 3 in 100 blocks of three labels by three, and to 1 in 100 wider ones. It's commoner if the block leaves out only one or two labels of an axis. It's also missed if nearly all of your amounts happen to fit a coarser rounding that you offered, and the rules for that are shorter.
- In a table that adds whole units, even a typo of one unit is exposed, if such typos are rare. So if your sums really were rounded to the unit, offer `Rounding {}`, or a small table may get an exception that's only rounding.
- An ending isn't mirrored below zero, so with the ending 99, -9.01 fits and -9.99 is an exception. For a list of debts such as -9.99, offer `Rounding { step: 100, mode: :floor, ending: 1 }`, which rounds down to 0.01 more than a multiple of 1.00.
- A block can't change the sign. So a block of refunds in a list of prices comes out as exceptions, mostly with the hint "the wrong sign".
- In a product that rounds ties to even, about one small grid in 60 gets a false exception.
- The search uses floats. From about 11 digits, a product gets false exceptions, and from about 14 no pattern is found in it. A sum works up to about 15. The result is still exact.

### A mistake isn't listed
- The formula explains as many cells as it can. So an edit of a single step usually goes unnoticed, since slightly different numbers would give it too.
- A label with only one or two amounts outside the flat blocks can't show which is wrong. If just one of a label's amounts is away from a limit, that one sets the adjustment, even if it's a typo.
- If most of a label's amounts are exceptions, the one that isn't may be the typo. An amount that looks rounded sets the adjustment, and the unrounded ones are expected to match it. Check it before you change the others.
- About one grid in 700 with edits of a step or two gets a block for them.

### The numbers aren't the ones that you used
- The grid only fixes a fee to within a range, and you get the roundest one that fits. With coarse rounding, 4.50 may be shown as 5.00, with factors that make up for it.
- Starting labels don't change the search, but only how its formula is written. A sum's numbers are just moved. A product's are divided, and then shortened in ways that change no amount, so 1/3 may appear as 0.3335, and its base may be a little off the old numbers' product.
- What a limit saves doesn't change with the starting labels either, and keeping it can cost a factor a digit or two. But inside a flat block, `before_limits` may change.
- In a product, a free label gets ×0, even with a typo in it. If a fee, a minimum or an ending such as 99 means that ×0 wouldn't give 0, it's a flat block. A label with small but real amounts keeps its own factor, unless they were left unrounded and most would have rounded to what ×0 gives.
- An axis with no starting label keeps its numbers, unless they have to move a little to make room for another axis's label. That's seen in products with ties to even, where 1.01 may become 1.00997.
- A factor can be long after you name starting labels, if the amounts leave it no room. That happens from about 11 digits, and in about one small grid in 700 where ties round both ways and have cost an exception too.
- A sum in which unrounded labels cross may get longer rules than its own, where the search misses those or whole numbers are preferred. With a step of 1.00, the search misses them in about 1 such list in 1,000. Whole numbers with plain rounding win in about 1 in 50, unless you offer `Rounding {}` too. A faint block, which moves its amounts by only a step or a few, may take a few entries more than other rules, but never in order to beat shorter ones with a coarser rounding.

### A number is only a guess
- A label whose amounts are all exceptions, such as an item that nobody rounded, gets its adjustment from the middle of what they suggest. One typo among three or more doesn't drag the others along, and they're usually expected to within two steps. If they follow no pattern, that's only a guess. With three or more axes, such labels can also be misplaced if their only good cells tie three of them together in a chain.
- If all of a label's amounts are at a limit, the grid can't settle its adjustment. The one that's shown just keeps them there, so `before_limits` is a guess for those cells. You can still start from that label. The base and that axis's adjustments are then guesses too, though their ratios to each other, or their differences in a sum, are not.
- The base is a guess when no amounts link the starting labels, as when the grid is two separate lists.

### A fee or a limit is missing
- A limit is shown only if it holds at least three amounts, and a fee only if it saves at least five entries. Otherwise the amounts that it changed are exceptions or flat blocks. NOTES.md has the exact rules.
- A label whose amounts are all at a cap doesn't count toward the three. So it may become a flat block, and the other capped amounts exceptions, even on a large grid.
- A fee that's less than about a fifth of a step may be missed, and then some good amounts are a step off.
- On a grid of up to a few hundred amounts, the search can miss a fee or a limit that comes with a block, or limits that hold most of the amounts. It may then blame good amounts, or bring the grid back. That happens to about 1 grid in 300 with limits alone or with a fee too, 1 in 60 with a block and either of those, and 1 in 30 with a fee, limits and a flat block.
- In a very sparse list, a fee that's several times the rest of the amount may be missed. In a grid of more than 500 amounts, so may a limit that only holds labels in which nearly every amount is at it.

### A starting label isn't used
- A label isn't used if it has no amounts outside the flat blocks, or if it's free or its factor is 0.
- It isn't used if the rules would no longer be shorter than the grid. That can happen when most of its axis had no adjustment, since each of those labels then needs one.
- In a product, it isn't used if no decimals that are measured from it give the same amounts. With ties to even, that's about one label in 40 on small grids, and more on large ones. A refund label can cause it too, since its amounts round the other way in size. From about 11 digits, so can any tie, for up to one label in eight.

### A limit is shown that isn't real
- Where many labels have equal adjustments, many amounts are equal too. If there's also a flat block and another block, up to 8 such grids in 1,000 get a limit, since it makes the rules shorter, though it may explain less than the blocks. If a label was left unrounded, about 3 in 1,000 get one, usually along with the wrong rounding.
- A flat block that's below or above every other amount isn't taken for a limit, even where that would be shorter. But with blanks or a real limit as well, about one small grid in 1,000 still gets a false one.
- An item with one flat price, the lowest or highest in the grid, can pass for a limit if a typo is in just the right cell and looks rounded.

### It takes a long time
- A few thousand cells take a fraction of a second, and a million take 2 to 25 seconds on one core. Starting labels add another 2 to 23 seconds to a million.
- A million take over a minute when ten thousand of them are off by a single step. They can take minutes with ties to even, or when rounding up and down are offered beside the right rounding.
- Looking for a fee and limits costs little where there are none, but a grid that has them is searched several times. 60,000 amounts then usually take from 1 to 60 seconds, though one grid of 30,000 with a fee, a cap and edits took two minutes. A million with a cap took 76 seconds, and a million with a fee and both limits hadn't finished after 7 minutes.
- Blanks cost little time. 300 amounts among ten million cells take 3 seconds, and 20,000 among four million take 1 second, or 12 with a tenth of the labels unrounded. But the text lists every blank block, and for 20,000 amounts scattered over nine million cells, it came to 77 MB.

## What's proved
These hold for every call that returns, whatever the search proposes:
- **Your amounts come back.** Working the result out again gives the grid that you supplied, with every amount exact and the same cells blank. If you started from rows, looking up a row's labels gives that row's amount, and any other labels give nothing.
- **Good input is accepted.** `Grid.from_rows` refuses only a repeated axis name, a row with the wrong number of labels, rows that disagree, or too many cells. `Grid(…)` refuses only a repeated name or label, the wrong number of amounts, or too many cells. Both always refuse those.
- **Cells match their labels.** They're numbered with the last axis changing fastest, and `layout.find` gives the one cell that has some labels, or none if there isn't one.
- **The formula is its numbers.** A cell's amount is that of the last flat block over it. If there's none, it's the exact sum or product of the base, its labels' adjustments and its blocks' adjustments, plus the fee, rounded once and then brought within the limits.
- **The limits are kept.** Outside the flat blocks, the formula never gives an amount beyond a limit. An amount of yours that's beyond one there is an exception, `beyond` names that limit, and no other exception has it.
- **Each limit holds at least three of your amounts,** not counting those of a label whose amounts are all the same. That's checked on every call, and a formula that fails is dropped. It doesn't show that your grid was really made with that limit.
- **You're told what the limits changed.** `held_by` names a limit exactly when it holds the cell's amount. `before_limits` gives the rounded amount for each cell that isn't blank, if that fits in an Int.
- **Each rounding mode picks the right amount,** with the step and ending in `rules.formula.rounding`, at ties and below zero too.
- **A cell is an exception exactly when the formula misses its amount.** The exception has the cell's labels, that amount and the formula's, and `exceptions()` lists it.
- **The blank blocks have exactly the blank cells,** on a grid of any shape.
- **You get rules only if their `size()` is less than the grid's.** Otherwise you get the grid unchanged.
- **Starting labels only change how the formula is written, for the cells that have amounts.** `explain_from` gives rules exactly when `explain` does, and only the base and the labels' adjustments can differ. The exceptions and what they expect stay the same, and so does `before_limits` outside the flat blocks. The rules above still hold. The new numbers are checked for this on every call, and if they fail, the label isn't used.
  - Blank cells stay blank, but what the formula would give for one isn't covered. In a product it can move by a rounding step or more, and so can the base if you start from a blank cell.
- **A label that's said to be used is one that you named, has no adjustment, and isn't free.** It has a cell outside the flat blocks where neither your amount nor the formula's is 0. That's read off the final formula on every call.
- **`explain_from` fails exactly when a name is unknown or an axis has two different labels,** even if the grid would have come back.

The proofs stop at the values that you're given, and say nothing about the printed text. They don't say that rules are ever found, that a starting label is ever used, that an expected amount is a sensible one, or that a call doesn't panic. They rely on the claims of Stet's own libraries, such as its big integers. The laws that span several calls are in proved.stet.

## What's only tested
Tests check each of the following, and no proof covers them.
- The printed rules give the grid back. A separate reader works every cell out from the text alone, for found and generated formulas, every rounding mode, fees, limits, overlapping blocks and awkward names. No space, control character or mark of direction can hide at the edge of a name, or disturb its line.
- Sizes are counted as NOTES.md says, and match the entries in the printed text.
- On grids made from known formulas, the search's rules are as short as those. Its exceptions are just the planted edits, for both kinds of formula, among blanks, and among blocks that are at least three labels wide, even of just a step or two. With thinner blocks, the test is only that no edit is hidden, and with a flat block over most of the grid, only that the rules are as short. Most of these use fixed seeds, and the search does worse on a few others.
- A fee and limits are found, for both signs, among edits, blanks, blocks and unrounded labels, and where the cheapest amounts are only a step above the fee. A fee saves five entries, and a plain formula with a few edits gets neither. A flat block isn't taken for a limit, and a typo in it is exposed.
- A label that was left unrounded is shown its own amounts, to within two rounding steps. That's on drawn grids of both kinds, with a typo, with such labels crossing, among free labels and refunds, and where equal amounts could pass for a flat block.
- A faint block doesn't beat shorter rules that were found with a coarser rounding, with or without a fee or a limit. It still beats shorter ones with its own rounding.
- A free label gets ×0 under every rounding mode, with or without a typo, and a small one doesn't.
- Negative labels are found on any axis, in a band of amounts and among scattered blanks, and an amount with the wrong sign is then the only exception.
- Rounding up blames no correct amount, even where the cheapest are a single step.
- The rounding is one that you offered, or the plain one, and a label with no amounts has no adjustment.
- Starting labels are used where they can be, with short numbers. A label with no amounts isn't, and the other axes are measured as before.
- A short list among millions of blanks is explained in seconds.
- Nothing panics, on generated and extreme grids.
- You get the right `GridError` or `StartError`, the exceptions are in the grid's order, and their hints and the text of a grid that comes back are right.
- The examples in this file run as they're shown, and print what's shown.

## What's checked at run time
Making `Limits` whose minimum isn't less than the maximum panics, and so does making a sum with a fee. A call panics if you pass it a cell's number that's outside the grid, or if `Formula.amount` needs an adjustment that the formula doesn't have. A `Block` that you make yourself isn't checked against a layout: one with too many axes panics, and one with a label that's out of range gives the wrong cells.

## Changing it
The types and their proofs are in model/, and the search is in search/, where search/README.md has a map. NOTES.md has the rules that a change has to keep, and AGENTS.md says where the tests are and how to run them.
