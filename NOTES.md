# Notes

## Open questions about the spec
- **What is "shorter"?** The spec gives no measure, so we count entries. A grid has one for each amount. Rules have one for the base, one for each adjustment that changes anything, two for each block rule and one for each label that it names, and two for each exception (its place and its amount). The labels, the blanks and the rounding are needed either way, so neither side counts them. So a saving of one entry is enough, as in any list with a repeated amount, and the printed rules for a mostly blank grid can be far longer than its rows.
- **What is "one adjustment per category"?** We read it as one for each label of each axis, such as one for the size Large and one for the region North.
- **May one formula both add and multiply?** We read "additive or multiplicative" as one or the other for the whole grid.
- **Should a neat formula with a few exceptions beat a bent one with none?** The spec says to explain as many cells as we can, so the bent one wins, and an edit of one rounding step is usually hidden. We make the other choice only for a sum that nobody said was rounded (see below). Making it everywhere would expose those edits, and would blame some good cells on small grids.
- **Should there be a rule for a minimum or a maximum?** The spec has only blocks. A minimum charge or a cap makes a staircase, so it comes out as flat blocks and exceptions, and some of those are good prices.
- **Should a block be able to change the sign?** It can't, so a block of refunds in a list of prices comes out as exceptions, mostly with the hint "the wrong sign".
- **Should an ending be mirrored below zero?** It isn't, so with the ending 99, -9.01 fits and -9.99 is an exception.
- **Should a thin block count as a rule?** Where it's cheaper as exceptions, or could be coincidence, its cells are listed as exceptions. Counting it would hide runs of like mistakes.

## Rules that must always hold
1. The rules give back every amount that I supplied, exactly.
2. A blank cell stays blank, and no other cell becomes blank.
3. A cell is an exception exactly when the formula misses it, and it shows what the formula would have given.
4. I get rules only if they're shorter than my grid. Otherwise I get my grid back unchanged.
5. The numbers that I'm shown are the formula: working them out by hand, and rounding once, gives the same amounts.
6. If my grid plainly came from a formula and a few hand edits, the formula is found, and the edits are what's exposed. The questions above say where this falls short.

## Other rules
- Each exception's `expected` amount includes the block rules that cover it.
- Where flat blocks overlap, the last one wins. A flat amount isn't rounded.
- A few like edits that are scattered along a long row stay exceptions, even if a block rule for them would be slightly shorter.
- Of equally short rules, those with fewer exceptions win, and then those with fewer digits.
- Adjustments are measured from one label of each axis, which has none of its own. Where that would lose cells to ties that round both ways, the base is 1 and the longest axis has the prices.
- Every label with an amount outside the flat blocks takes its adjustment from its own amounts, even if they all remain exceptions. Where no adjustment explains any of them, it's the median of what they suggest once they're rounded. It's printed and counted like any other.
- If most of a label's amounts are unrounded, they choose among the adjustments that explain the most of its cells. A cell in a free label says nothing about its other labels, and labels whose only good cells are with each other are placed by their other amounts.
- A flat block doesn't stand in for an adjustment, even where it would be shorter. A label that it leaves with no adjustment needs two cells with its amount, unless that's the label's only cell in a block that names another axis too. And there's no flat block where one adjustment comes near more of the cells, as when two products in an unrounded tier share a price.
- A label with no amounts, or with all of them in flat blocks, has no adjustment.
- The base and additive adjustments are in the grid's smallest unit, and may have a fraction of one.
- Fractions can hide a typo of one unit. So unless I offered a rounding to the unit, a sum of whole numbers wins over a shorter one with fractions, if it's longer by no more than one exception and another for every 50 amounts.
- A rounding's ending is taken off before rounding and put back after, so `:down` rounds toward the ending and not toward zero, and the printed rule says so. "Ties to even" picks the even multiple of the step.
- A row may be given twice to `Grid.from_rows` if both agree.
- A name that could be misread in the printed text, such as the label `Sat or Sun` or an axis called `Base`, is printed in quotes, as a JSON string. So is one with a character that can't be seen, such as a no-break space at its edge, and that character is written as an escape. Names that only look alike, such as a Latin and a Greek `A`, aren't quoted.
