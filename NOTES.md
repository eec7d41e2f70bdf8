# Notes

## Open questions
None.

## Rules that must always hold
1. The rules give back every amount that I supplied, exactly.
2. A blank cell stays blank, and no other cell becomes blank.
3. A cell is an exception exactly when the formula misses it, and it shows what the formula would have given.
4. I get rules only if they're shorter than my grid. Otherwise I get my grid back unchanged.
5. The numbers that I'm shown are the formula: working them out by hand, in the printed order and rounding once, gives each of my amounts, or what its exception says was expected.
6. If my grid plainly came from a formula and a few hand edits, the formula is found, and the edits are what's exposed. README.md says where this falls short.
7. What an exception says the formula gives is worked out for that cell's own labels, and is never borrowed from another label.
8. Outside the flat blocks, the formula never gives an amount beyond a limit, and each limit that's shown holds at least three of my amounts.
9. A grid from a plain formula and a few edits gets no fee or limit.
10. Naming starting labels only changes how the formula is written. Which cells are exceptions, what they expect, the fee, the rounding, the limits and the flat blocks all stay as they were.
11. A starting label that's said to be used has no adjustment.
12. A free label is never said to be used as a starting label.

## Other rules
- "Shorter" counts entries. A grid has one for each amount. Rules have one for the base, one for each adjustment that changes anything, one each for a fee, a minimum and a maximum, two for each block rule and one for each label that it names, and two for each exception (its place and its amount). Neither side counts the labels, the blanks or the rounding. A saving of one entry is enough.
- A category is a label, so there's one adjustment for each label of each axis, such as the size Large or the region North.
- One formula only adds or only multiplies. It may have a fee, a minimum and a maximum, and a cell is worked out in this order: the base and all adjustments, the fee, the rounding, the limits, and then a flat block, which replaces all that and may be outside the limits.
- Only a product has a fee. It's a whole number of the smallest unit, and may be negative. It's shown only if it saves at least five entries over the best answer without one, which may be the grid itself.
- Limits needn't fit the rounding, they compare as signed numbers, and the minimum is less than the maximum.
- A limit *holds* an amount that equals it, outside the flat blocks, where the rounding gave something beyond it. If all of a label's amounts are the same, they don't count toward the three that it has to hold.
- A limit also has to make the rules shorter. If what it holds would have been just one or two different amounts, or if a formula without it explains all of those, it has to save three entries.
- A limit also isn't shown if it only holds a flat price that has a typo, or only equal amounts in a label that's mostly exceptions. Nor is it if it only changes amounts by less than an offered rounding's step, in a formula with a finer rounding.
- Nor is a limit shown if one flat block gives all that it holds, and the limit leaves at least three entries more of other blocks and exceptions than that block does. The flat block and any typo in it are shown instead, even though they're longer.
- Of fees that explain as many cells, the roundest is shown.
- Amounts at a limit don't bend their labels' adjustments. If all of a label's amounts are at a limit, any adjustment that keeps them there will do.
- An amount beyond a limit is an exception, and doesn't move the limit. Outside the flat blocks, it's marked as below the minimum or above the maximum.
- The formula explains as many cells as it can, so a bent one with no exceptions beats a neat one with a few. But whole numbers are preferred in a sum, as below.
- A block that's at least three labels wide, and moves its amounts by a rounding step or more, is found like a larger one. A fainter one may be missed.
- Such a block may take up to nine entries more than a bent formula with exceptions, if it mends at least two of those and leaves none that's just a few steps off. A fee that would only stand in for it isn't shown.
- A thin block may be listed as exceptions, where that's cheaper or it could be coincidence.
- A block's factor can't change the sign.
- An ending isn't mirrored below zero. With the ending 99, -9.01 fits and -9.99 doesn't.
- Each exception's `expected` amount includes the block rules that cover it, the fee and the limits.
- Where flat blocks overlap, the last one wins. A flat amount isn't rounded.
- A few like edits that are scattered along a long row stay exceptions, even if a block rule for them would be slightly shorter.
- Of equally short rules, those with fewer exceptions win, and then those with fewer digits.
- Adjustments are measured from one label of each axis, which has none of its own. Where that would lose cells to ties that round both ways, the base is 1 and the longest axis has the prices.
- I may name a starting label for any axis, in a sum or a product. Its axis is then measured from it, with short numbers, and the base changes to match. If every axis has one, the base is the formula's amount for that cell before any block, fee, rounding or limit, even if the cell is blank or an exception.
- A starting label isn't used if it has no amounts outside the flat blocks, if it's free or its factor is 0, if no decimals that are measured from it give the same amounts, or if the rules would no longer be shorter than the grid. Its axis is then measured as if I hadn't named it. If my labels can't all be used together, those of earlier axes come first. None is used when the grid comes back.
- A starting label is used even if all of its amounts are at a limit, though the base and the rest of its axis are then measured from a guess.
- An axis that I don't name, or that's already measured from my label, keeps its numbers. Only if my labels can't otherwise be used with numbers of up to eight places, as with ties that round both ways, may its factors move a little. The label that it's measured from never changes.
- Starting labels don't change what a cell came to before the limits, outside the flat blocks. Labels of one axis that shared an adjustment still share one.
- An unknown axis, an unknown label or two different starting labels for one axis is an error that names it, even if the grid would have come back. Naming a label twice is the same as naming it once.
- Every label with an amount outside the flat blocks takes its adjustment from its own amounts, even if they all remain exceptions. Where no adjustment explains any of them, it's the median of what they suggest, or one of the middle two. It's printed and counted like any other.
- If most of a label's amounts are unrounded, they choose among the adjustments that explain the most of its cells. A cell in a free label says nothing about its other labels, and labels whose only good cells are with each other are placed by their other amounts.
- A flat block doesn't stand in for an adjustment, even where it would be shorter. A label that it leaves with no adjustment needs two cells with its amount, unless that's the label's only cell in a block that names another axis too. And there's no flat block where one adjustment comes near more of the cells, as when two products in an unrounded tier share a price.
- A label is *free* if, in each of its cells outside the flat blocks, either my amount or the formula's is 0. That goes for a sum too.
- In a product, a label gets ×0 if most of its amounts are what that gives, unless another factor explains more of them. So a lone amount of one step, in the label's largest cell, makes it a small label and not a free one with a typo.
- Where ×0 can't give 0, because of a fee, a minimum or an ending such as 99, a free label is a flat block.
- A label with no amounts, or with all of them in flat blocks, has no adjustment.
- The base and additive adjustments are in the grid's smallest unit, and may have a fraction of one.
- Fractions can hide a typo of one unit. So unless I offered a rounding to the unit, a sum of whole numbers wins over a shorter one with fractions, if it's longer by no more than one exception and another for every 50 amounts.
- A rounding's ending is taken off before rounding and put back after, so `:down` rounds toward the ending and not toward zero, and the printed rule says so. "Ties to even" picks the even multiple of the step.
- A row may be given twice to `Grid.from_rows` if both agree.
- A name that could be misread in the printed text, such as the label `Sat or Sun` or an axis called `Base`, `Fee`, `Minimum` or `Maximum`, is printed in quotes, as a JSON string. So is one with a character that can't be seen, such as a no-break space at its edge, and that character is written as an escape. Names that only look alike, such as a Latin and a Greek `A`, aren't quoted.
