# Notes

## Open questions
- Should rules that have lost to a faint block come back, if that block's rules then lose too? Say that rules with a maximum take 26 entries, and lose to 29 with a faint block and the same rounding. Rules of 29 with no maximum and a finer rounding then win, with no extra entries of their own. Today the 26 stay out, since bringing them back can trade a real supplement for a false limit. It changed the rounding of 2 in 20,000 small grids that had a supplement and either a fee or a cap.

## Rules that must always hold
1. The rules give back every amount that I supplied, exactly.
2. A blank cell stays blank, and no other cell becomes blank.
3. A cell is an exception exactly when the formula misses it, and it shows what the formula would have given.
4. I get rules only if they're shorter than my grid. Otherwise I get my grid back unchanged.
5. The numbers that I'm shown are the formula: working them out by hand, in the printed order and rounding once, gives each of my amounts, or what its exception says was expected.
6. If my grid plainly came from a formula and a few hand edits, the formula is found, and the edits are what's exposed. README.md says where this falls short.
7. What an exception says the formula gives is worked out for that cell's own labels, and is never borrowed from another label.
8. Outside the flat blocks, the formula never gives an amount beyond a limit, and each limit that's shown holds at least three of my amounts.
9. A grid from a plain formula and a few edits gets no fee or limit.
10. Naming starting labels only changes how the formula is written. Which cells are exceptions, what they expect, the fee, the rounding, the limits and the flat blocks all stay as they were.
11. A starting label that's said to be used has no adjustment, and isn't free. A label is *free* if, in each of its cells outside the flat blocks, either my amount or the formula's is 0. That goes for a sum too.
12. A faint block's extra entries never let its rules beat shorter ones that were found with a coarser rounding, which is one with a larger step.

## Other rules
These are the ones that neither SPEC.md nor README.md gives.

### Which rules win
- "Shorter" counts entries. A grid has one for each amount. Rules have one for the base, one for each adjustment that changes anything, one each for a fee, a minimum and a maximum, two for each block rule and one for each label that it names, and two for each exception (its place and its amount). Neither side counts the labels, the blanks or the rounding. A saving of one entry is enough.
- Of equally short rules, those with fewer exceptions win, and then those with fewer digits. So a bent formula with no exceptions beats a neat one with a few.
- Fractions can hide a typo of one unit. So unless I offered a rounding to the unit, a sum of whole numbers wins over a shorter one with fractions, if it's longer by no more than one exception and another for every 50 amounts.
- A *faint* block, which is at least three labels wide and moves its amounts by a rounding step or a few, may take up to nine entries more than a bent formula with exceptions. It has to mend at least two of those, and leave none that's just a few steps off.
- Where rule 12 stops a faint block, the next best rules with one get their turn, and otherwise the shortest rules win, whatever their rounding. Coarser rules with a fee only stop it if the fee saves its five entries.
- A few like edits that are scattered along a long row stay exceptions, even if a block rule for them would be slightly shorter.
- A flat block doesn't stand in for an adjustment, even where it would be shorter. A label that it leaves with no adjustment needs two cells with its amount, unless that's the label's only cell in a block that names another axis too. And there's no flat block where one adjustment comes near more of the cells, as when two products in an unrounded tier share a price.

### Fees and limits
- Only a product has a fee. It's a whole number of the smallest unit, and may be negative. The five entries that it has to save are counted against the best answer without one, which may be the grid itself. It isn't shown if it would only stand in for a faint block, unless rule 12 stops that block.
- Limits needn't fit the rounding, and they compare as signed numbers. Amounts at a limit don't bend their labels' adjustments, and an amount beyond one doesn't move it.
- Besides holding three amounts, a limit has to make the rules shorter. It has to save three entries if what it holds would have been just one or two different amounts, or if a formula without it explains all of those. And whatever it saves, it isn't shown if:
  - it only holds a flat price that has a typo, or only equal amounts in a label that's mostly exceptions
  - it only changes amounts by less than an offered rounding's step, in a formula with a finer rounding
  - one flat block gives all that it holds, and the limit leaves at least three entries more of other blocks and exceptions than that block does. The flat block and any typo in it are shown instead.

### Adjustments
- The base and additive adjustments are in the grid's smallest unit, and may have a fraction of one.
- Adjustments are measured from one label of each axis, which has none of its own. Where that would lose cells to ties that round both ways, the base is 1 and the longest axis has the prices.
- A label with no amounts, or with all of them in flat blocks, has no adjustment. Every other label takes its adjustment from its own amounts, even if they all remain exceptions, and it's printed and counted like any other. Where no adjustment explains any of them, it's the median of what they suggest, or one of the middle two. If most of them are unrounded, they choose among the adjustments that explain the most of its cells. Labels whose only good cells are with each other are placed by their other amounts.
- In a product, a label gets ×0 if most of its amounts are what that gives, unless another factor explains more of them. So a lone amount of one step, in the label's largest cell, makes it a small label and not a free one with a typo. A cell in a free label says nothing about its other labels.

### Starting labels
- If every axis has a starting label, the base is the formula's amount for that cell before any block, fee, rounding or limit, even if the cell is blank or an exception. Labels of one axis that shared an adjustment still share one.
- If a label isn't used, its axis is measured as if I hadn't named it. If my labels can't all be used together, those of earlier axes come first. None is used when the grid comes back. Naming a label twice is the same as naming it once.
- The factors of an axis that I don't name, or that's already measured from my label, move only if my labels can't otherwise be used with numbers of up to eight places. The label that such an axis is measured from never changes.

### Input and printing
- A rounding's ending is taken off before rounding and put back after, so `:down` rounds toward the ending and not toward zero, and the printed rule says so. "Ties to even" picks the even multiple of the step.
- A row may be given twice to `Grid.from_rows` if both agree.
- A name that could be misread in the printed text, such as the label `Sat or Sun` or an axis called `Base`, `Fee`, `Minimum` or `Maximum`, is printed in quotes, as a JSON string. So is one with a character that can't be seen, such as a no-break space at its edge, and that character is written as an escape. Names that only look alike, such as a Latin and a Greek `A`, aren't quoted.
