# Reviews

## 2027-01-09, at e61ab8c
I called the built package on about 48,000 grids, most of them made from known formulas, with and without starting labels. They had sums and products, every rounding mode, fees, limits, blocks, refunds, free labels, typos, blanks in several shapes, up to 12 axes and amounts at the ends of an Int. I also timed grids of up to a million amounts, some with no pattern. Nothing panicked. I found four bugs.

Below, the axes are A, B and C, their labels are a0, a1 and so on, and amounts have two places.

### Bugs, worst first
**1. A free block becomes a false minimum, which hides a typo.** No rounding is offered. The grid is 20 + A (0, 18, 27, 29, 40, 49) + B (0, 9, 16, 25, 31, 43, 47, 57, 59), with one free block, in which a5 / b7 was typed as 10.

    20  29  36  45  51   63   67   77   79
    38  47  54  63  69   81   85   95   97
    47   0   0   0   0   90    0    0  106
    49  58  65  74  80   92   96  106  108
    60  69  76  85  91  103  107  117  119
    69   0   0   0   0  112    0   10  128

- Right: that sum, the block as "exactly 0.00", and a5 / b7 as the one exception. Without the typo, the program finds that sum and block. NOTES.md has rule 6, and says that a limit "isn't shown if it only holds a flat price that has a typo".
- Got: no exception, with "a2 -89.00", "a5 -67.00", "Where A is a2 or a5, and B is b0 or b5 or b8: +116.00" and "Minimum: 0.00". It's shorter, at 22 entries against 26, but the typo is gone and the minimum is made up.
- A false limit like this appeared in 8 of about 3,000 grids with one flat block, all sums, and hid the typo in one. One of them had "a1 -567.00" and "b1 +571.00" for good amounts under 140.00. These have no equal adjustments, unrounded label or second block, so they're neither of README.md's two ways.

**2. Rounding up blames a correct amount when the cheapest cell is one step.** Offer `Rounding { step: 500, mode: :ceiling }`. The grid is 5.00 × A (1, 1.5, 2.1, 3.2) × B (1, 1.6, 2.9, 4.7), with no edits.

     5  10  15  25
    10  15  25  40
    15  20  35  50
    20  30  50  80

- Right: 7 entries and no exception (rule 6). README.md only warns of false exceptions in such a product with ties to even or 11 digits.
- Got: 9 entries, with "Base: 10.00", "a0 ×0.500000005" and "Exception: a0 / b0 is 5.00, but the formula gives 10.00". Starting from a0 and b0, the base is 6.00.
- That cell was blamed in 132 of 3,000 such grids of 16 to 30 amounts. It also happens when rounding up to 1.00 or to the unit.

**3. Starting labels give factors of 18 places.** With the same rounding, the grid is 5.00 × A (1, 1.5, 1.8, 2.4) × B (1, 1.2, 1.8, 2.1). Start from a0 and b0.

     5  10  10  15
    10  10  15  20
    10  15  20  20
    15  15  25  30

- Right: short numbers, as the ticket and NOTES.md say. The ones above give every amount, in as many entries.
- Got: "Base: 4.53" and "A: a1 ×1.5, a2 ×1.666666666666666666, a3 ×2.333333333333333333". Plain `explain` has no factor with more than one place.
- Factors of 15 places or more came up in 26 of the same 3,000 grids.

**4. Ties to even take minutes on a large, clean grid.** The grid is 100 × 100 × 100, with a base of 10.00 and no edits. Each axis has the factor 1 and then 99 whole percentages drawn from 50 to 300. It's rounded to the cent with `:half_even`, which is offered.
- Right: README.md's 2 to 25 seconds. The same formula with ties away from zero took 5.5.
- Got: the right rules, after 141 seconds. 60 × 60 × 60 took 24. The last ticket's closing note saw this too, but README.md doesn't say it.

### For the owner to decide
- **Should a blank starting cell keep what the formula gave it?** In a product, starting labels moved it by a step in 1 grid in 7, and by more where there were many blanks. Take 10.00 × A (1, 1.17, 1.6, 1.77, 1.89, 2.71) × B (1, 1.04, 1.17, 1.53, 2.32, 2.8), to the nearest 1.00, with a5 / b3 blank. `explain`'s numbers come to 40.80 there, and the true ones to 41.46. Starting from that cell gives "Base: 42.00".
- **Should a label count as used when the base is a guess?** Nothing warns of it, and the base is what you'd compare with a policy.
  - NOTES.md asks this for a label that's wholly at a limit. Add a Rank F of 160.00 to the ticket's Allowances, cap them at 135.00, and start from F and Town: both are used, and the base is 140.00.
  - It also happens when no amounts link the two labels. Take 40 + A (0, 15, 30, 42, 50, 71) + B (0, 15, 35, 50, 60, 83), with amounts only where a0 to a2 meet b0 to b2 and a3 to a5 meet b3 to b5. Starting from a0 and b5, both are used, and the base is 118.85 and not 123.00.
- **Is it all right that a refund label can rule out starting labels?** Take 2400.00 × A (1, 2.03, 2.53, -1.02) × B (1, 2.66, 0.62, -2.15), rounded up to 0.10. Neither a1 nor b1 is used. It's like README.md's ties that round both ways, but its only example is ties to even.
- **A real cap can still get a correct amount blamed,** by the rule on limits that you settled. Take 10 + A (0, 4, 8, 10, 25) + B (0, 6, 9, 24, 25, 38, 53), capped at 60.00, with a2 / b0 typed as 190.00. The typo is found. But all of b6 is at the cap, so it becomes a flat block, and the correctly capped a4 / b5 is an exception that expects 73.00.

### What's called proved
I read each of README.md's sentences against its claims, and corrected two things. What's proved of starting labels leaves out the blank cells, where the formula can change. And that a limit holds three amounts is checked on every call.
