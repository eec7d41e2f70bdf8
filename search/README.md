# A map of the search
The search only proposes formulas. model/ works each one out exactly and lists its exceptions, so a mistake here can make the rules worse, but can't change an amount.

## Words
| Word | Meaning | File |
|-|-|-|
| item | A cell that has an amount. | items.stet |
| premise | What one search takes for granted: a sum or a product, a rounding, a fee and limits. | premise.stet |
| target | The unrounded values that would give an amount. A product's are logarithms, so that its adjustments add up too. | target.stet |
| system | A *row* for each item, which asks that some *terms* add up to within its target. A term is the base or an adjustment. | system.stet |
| problem | The items' targets and signs under one premise. It makes the systems. | problem.stet |
| patch | A block rule that's still in floats. A *plateau* is a large flat one that's found before any fit. | patch.stet |
| draft | Patches, and a float for each term. It's *loose* if coming near a target counts as meeting it, and otherwise *exact*. Its *cost* is the entries for its patches and its missed items. | draft.stet |
| sketch | A draft with its premise. | sketch.stet |
| finds | A search's best rules, and a *score* for all that it found, which is their size and their rounding's step. | preference.stet |
| start | The label that an axis is measured from, whether the search chose it or the caller named it. | choose_start.stet |

## One search
These steps take a list of premises to rules.
1. **Set up each problem.** signs.stet decides which labels of a product are negative, with the help of parity.stet.
2. **Sketch** (sketch.stet and draft.stet). rough_fit.stet gives each premise a first fit, and the hopeless ones are dropped. The rest take turns at fitting and at looking for patches, which patch_search.stet does by growing blocks with grow.stet. stand_ins.stet then drops each flat patch that only stands in for an adjustment.
3. **Finish** each sketch, with the cheapest first (finish.stet). If it has a fee, exact_fee.stet settles that. The loose draft is written as a formula. Then exact_fit.stet makes it exact, its patches are looked at again, and it's written once more.
4. **Look for faint blocks** that the cheapest exact drafts have bent to (faint.stet). leftovers.stet proposes them, and any better draft is written too. It may win though it's longer, unless a score shows shorter rules with a coarser rounding.

Each time, writing.stet writes a draft in these steps:
1. free.stet sets the free labels aside.
2. leeway.stet finds the labels that no met cell holds in place, and anchor.stet places them by their own amounts.
3. On a last try, ties.stet moves every amount off its ties.
4. choose_start.stet picks each axis's start, and tidy.stet settles each term on a short number from decimals.stet.
5. The signs are put back, and the free labels get ×0.

All of the fitting rests on least_squares.stet, and on meet.stet, which moves terms until some rows are all within their targets.

## The searches that `explain` runs
search.stet runs up to three rounds, and preference.stet says which rules win.
1. **Without a fee.** The premises have each kind and rounding, with and without the plateaus from plateaus.stet.
2. **With whole numbers,** if the first round gave a sum with fractions that could hide a typo.
3. **With a fee,** if there's enough left to mend. rectangles.stet guesses the fee from the amounts, and fees.stet checks it by fitting.

In each round, limit_search.stet runs one search without limits, and then one for each of up to four sets of limits. cutoffs.stet proposes those, candidates.stet keeps the ones that could pay, and grounds.stet judges whether a limit that fits is real.

## Starting labels
`explain_from` then calls remeasure.stet, which measures the winning formula from the caller's labels without searching again. For a product, refit.stet also looks for short factors that give the same amounts.
