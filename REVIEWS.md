# Reviews

## 2027-01-09, at e61ab8c
I called the built package on about 48,000 grids, most of them made from known formulas, with and without starting labels. They had sums and products, every rounding mode, fees, limits, blocks, refunds, free labels, typos, blanks in several shapes, up to 12 axes and amounts at the ends of an Int. I also timed grids of up to a million amounts, some with no pattern. Nothing panicked. I found four bugs.

Below, the axes are A, B and C, their labels are a0, a1 and so on, and amounts have two places.

### Bugs, worst first
**1. A free block becomes a false minimum, which hides a typo.** No rounding is offered. The grid is 20 + A (0, 18, 27, 29, 40, 49) + B (0, 9, 16, 25, 31, 43, 47, 57, 59), with one free block, in which a5 / b7 was typed as 10.

    20  29  36  45  51   63   67   77   79
    38  47  54  63  69   81   85   95   97
    47   0   0   0   0   90    0    0  106
    49  58  65  74  80   92   96  106  108
    60  69  76  85  91  103  107  117  119
    69   0   0   0   0  112    0   10  128

- Right: that sum, the block as "exactly 0.00", and a5 / b7 as the one exception. Without the typo, the program finds that sum and block. NOTES.md has rule 6, and says that a limit "isn't shown if it only holds a flat price that has a typo".
- Got: no exception, with "a2 -89.00", "a5 -67.00", "Where A is a2 or a5, and B is b0 or b5 or b8: +116.00" and "Minimum: 0.00". It's shorter, at 22 entries against 26, but the typo is gone and the minimum is made up.
- A false limit like this appeared in 8 of about 3,000 grids with one flat block, all sums, and hid the typo in one. One of them had "a1 -567.00" and "b1 +571.00" for good amounts under 140.00. These have no equal adjustments, unrounded label or second block, so they're neither of README.md's two ways.

**2. Rounding up blames a correct amount when the cheapest cell is one step.** Offer `Rounding { step: 500, mode: :ceiling }`. The grid is 5.00 × A (1, 1.5, 2.1, 3.2) × B (1, 1.6, 2.9, 4.7), with no edits.

     5  10  15  25
    10  15  25  40
    15  20  35  50
    20  30  50  80

- Right: 7 entries and no exception (rule 6). README.md only warns of false exceptions in such a product with ties to even or 11 digits.
- Got: 9 entries, with "Base: 10.00", "a0 ×0.500000005" and "Exception: a0 / b0 is 5.00, but the formula gives 10.00". Starting from a0 and b0, the base is 6.00.
- That cell was blamed in 132 of 3,000 such grids of 16 to 30 amounts. It also happens when rounding up to 1.00 or to the unit.

**3. Starting labels give factors of 18 places.** With the same rounding, the grid is 5.00 × A (1, 1.5, 1.8, 2.4) × B (1, 1.2, 1.8, 2.1). Start from a0 and b0.

     5  10  10  15
    10  10  15  20
    10  15  20  20
    15  15  25  30

- Right: short numbers, as the ticket and NOTES.md say. The ones above give every amount, in as many entries.
- Got: "Base: 4.53" and "A: a1 ×1.5, a2 ×1.666666666666666666, a3 ×2.333333333333333333". Plain `explain` has no factor with more than one place.
- Factors of 15 places or more came up in 26 of the same 3,000 grids.

**4. Ties to even take minutes on a large, clean grid.** The grid is 100 × 100 × 100, with a base of 10.00 and no edits. Each axis has the factor 1 and then 99 whole percentages drawn from 50 to 300. It's rounded to the cent with `:half_even`, which is offered.
- Right: README.md's 2 to 25 seconds. The same formula with ties away from zero took 5.5.
- Got: the right rules, after 141 seconds. 60 × 60 × 60 took 24. The last ticket's closing note saw this too, but README.md doesn't say it.

### For the owner to decide
- **Should a blank starting cell keep what the formula gave it?** In a product, starting labels moved it by a step in 1 grid in 7, and by more where there were many blanks. Take 10.00 × A (1, 1.17, 1.6, 1.77, 1.89, 2.71) × B (1, 1.04, 1.17, 1.53, 2.32, 2.8), to the nearest 1.00, with a5 / b3 blank. `explain`'s numbers come to 40.80 there, and the true ones to 41.46. Starting from that cell gives "Base: 42.00".
- **Should a label count as used when the base is a guess?** Nothing warns of it, and the base is what you'd compare with a policy.
  - NOTES.md asks this for a label that's wholly at a limit. Add a Rank F of 160.00 to the ticket's Allowances, cap them at 135.00, and start from F and Town: both are used, and the base is 140.00.
  - It also happens when no amounts link the two labels. Take 40 + A (0, 15, 30, 42, 50, 71) + B (0, 15, 35, 50, 60, 83), with amounts only where a0 to a2 meet b0 to b2 and a3 to a5 meet b3 to b5. Starting from a0 and b5, both are used, and the base is 118.85 and not 123.00.
- **Is it all right that a refund label can rule out starting labels?** Take 2400.00 × A (1, 2.03, 2.53, -1.02) × B (1, 2.66, 0.62, -2.15), rounded up to 0.10. Neither a1 nor b1 is used. It's like README.md's ties that round both ways, but its only example is ties to even.
- **A real cap can still get a correct amount blamed,** by the rule on limits that you settled. Take 10 + A (0, 4, 8, 10, 25) + B (0, 6, 9, 24, 25, 38, 53), capped at 60.00, with a2 / b0 typed as 190.00. The typo is found. But all of b6 is at the cap, so it becomes a flat block, and the correctly capped a4 / b5 is an exception that expects 73.00.

### What's called proved
I read each of README.md's sentences against its claims, and corrected two things. What's proved of starting labels leaves out the blank cells, where the formula can change. And that a limit holds three amounts is checked on every call.

## 2027-01-09, second review, at d87f534
I looked where the review above didn't, with about 40,000 grids from known formulas, named as above. I found four more bugs. Nothing panicked, and every result gave its grid back exactly. I didn't check what's called proved, since the issue left that out.

The bugs came from trying small supplements, free labels as starting labels, refunds among blanks, and several roundings on offer. These gave little or nothing: triangular, banded and nested grids of positive amounts, long lists of two or three columns, up to 17 axes of two labels, compound rises, instalments, sums that cross zero, stand-ins such as 0, -1 or a barcode, and the time to print many blanks.

### Bugs, worst first
**1. A supplement of a few rounding steps or less can be missed, and correct amounts are blamed.** Offer `Rounding { step: 100 }`. The grid is 20.00 × A (1, 1.2, 1.4, 1.6, 1.9, 2, 2.1, 2.4, 2.7, 2.8) × B (1, 1.4, 1.9, 2.1, 2.2, 2.3, 2.5, 2.6, 2.9, 3.3), with ×1.02 where a6 to a9 meet b6 to b9, and no edits.

    20  28   38   42   44   46   50   52   58   66
    24  34   46   50   53   55   60   62   70   79
    28  39   53   59   62   64   70   73   81   92
    32  45   61   67   70   74   80   83   93  106
    38  53   72   80   84   87   95   99  110  125
    40  56   76   84   88   92  100  104  116  132
    42  59   80   88   92   97  107  111  124  141
    48  67   91  101  106  110  122  127  142  162
    54  76  103  113  119  124  138  143  160  182
    56  78  106  118  123  129  143  149  166  188

- Right: that formula and block, in 29 entries with no exception (rule 6). The block adds about 2.00 to 4.00 to each of 16 cells, and it's neither thin nor overlapped. With ×1.05, the program finds it.
- Got: 42 entries, with two made-up blocks, such as "Where A is a7 or a8 or a9, and B is b1 or b2 or b4 or b5: ×0.984". Four correct amounts outside the real block are exceptions, such as "a5 / b3 is 84.00, but the formula gives 83.00".
- Correct amounts were blamed in 57 of 100 such grids. So they were in 91 of 100 sums of 30 × 30 that were rounded to 1.00 and had +1.00 on a 10 × 10 corner, and in 20 of 24 products of 100 × 100 with a block of ×1.01.

**2. A free label gets a tiny factor and not 0, so starting from it gives nonsense.** No rounding is offered. The grid is 10.00 × A (1, 1.5, 2.2, 3.4) × B (0, 1, 1.6, 2.5), as when collection is free.

    0  10  16.00  25.00
    0  15  24.00  37.50
    0  22  35.20  55.00
    0  34  54.40  85.00

- Right: "b0 ×0", the shortest number that fits. Starting from b0, that label isn't used, since README.md and NOTES.md both say so of a factor of 0, and nothing can be measured from it.
- Got: "b0 ×0.000005". Starting from b0, it's said to be used, and the rules have "Base: 0.00005" and "B: b1 ×200000, b2 ×320000, b3 ×500000".
- A free label got such a factor in 974 of 1,000 small products rounded to the cent, and was used as a start in 183 of 200. Rounding to 0.05 or 0.10 does it too.

**3. With refund labels and blanks, correct amounts are said to have the wrong sign.** No rounding is offered. The grid is 10.00 × A (1, 1.6, 2.5, 2.7, 3.2, 3.3) × B (1, 1.1, 1.8, 2.3, -2.5, -2.7, 3.1, 3.2), with no edits. A dot is a blank.

    10.00  11.00  18.00      .       .       .       .       .
        .  17.60  28.80  36.80       .       .       .       .
        .      .  45.00  57.50  -62.50       .       .       .
        .      .      .  62.10  -67.50  -72.90       .       .
        .      .      .      .  -80.00  -86.40   99.20       .
        .      .      .      .       .  -89.10  102.30  105.60

- Right: 13 entries and no exception (rule 6). All of b4 and b5 is negative, and nothing else is. The program finds the formula without the blanks, or without the minus signs. README.md only warns of refunds in a block.
- Got: 17 entries, with negative factors for a3 to a5, b6 and b7, and positive ones for b4 and b5. The correct a2 / b4 and a3 / b3 are exceptions, with "perhaps the wrong sign".
- With about 3 labels in 10 negative, 323 of 1,000 grids of this shape went wrong, and 83 of those came back with no rules. So did 31 of 1,000 grids of 10 × 10 with half of their cells blank at random, 20 of them with no rules. I never saw it with just one negative label on an axis and none on the other.

**4. Offering to round up or down as well turns seconds into minutes.** The grid is 100 × 100 × 100, with a base of 50.00 and no edits, rounded to the nearest 1.00. On each axis, label 0 has the factor 1, and label i has (50 + m × i mod 251) / 100, where m is 37 for A, 101 for B and 59 for C. Offer the step 100 with `:half_up`, `:floor` and `:ceiling`, as anyone would who knows the step but not the mode.
- Right: README.md's 2 to 25 seconds, or at worst three times the 10 that it takes with `:half_up` alone.
- Got: the same 298 entries, after 147 seconds. 300 × 300 took 25 seconds against 0.7, and 60 × 60 took 2 against 0.15. No ties to even are involved, so it isn't bug 4 above.

### For the owner to decide
- **Should two overlapping blocks be found on a large grid?** README.md says that shorter rules are likeliest on a small grid with several. But take 20 + 3i + 7j for ai and bj, on 100 × 100, with +5.00 where a0 to a9 meet b0 to b9, and +8.00 where a1 to a10 meet b1 to b10. It gets one block of +13.00 and 38 correct amounts as exceptions, in 295 entries against 243. On grids of 64 to 196 amounts, two blocks at least three labels wide got correct amounts blamed in 50 of 600, and in 270 of 600 when both added the same amount.
- **Should a list that was rounded twice be recognized?** That's what adding tax to a price list does, and nothing warns of it. Take bug 4's factors and base, round to the cent, multiply by 1.2 and round again. 60 × 60 gets 31 exceptions and five made-up blocks, and 100 × 100 × 100 gets 283,235 exceptions. Each is a cent off.
- **Should a typo that looks rounded outvote the rest of an unrounded label?** README.md says that it does. Take 10.00 × A (1, 1.37, 1.83, 2.41, 3.07) × B (1, 1.21, 1.63, 2.17, 2.89), to the nearest 1.00, but with a2 left in cents, and its 18.30 typed as 183.00. The typo isn't listed, and a2's four good amounts are, as in "22.14, but the formula gives 220.00". Someone who follows the list would raise four prices tenfold.
