# Reviews

## 2027-01-08, at c2453d6
I found two bugs, both with steps. Options are the defaults unless given, and counts are (covered, mistakes).

### Bugs
**1. Rounding opens a hole between two tiers, so 999 is reviewed, 1,000 is paid and 1,001 is denied.**
- Input: one record for each `amount` from 1 to 2,000, in order, and then 99 more of 1,000. Those under 500 are labeled pay, the others under 1,230 review, and the rest deny. The step is 500. With no step, the list makes no mistakes:

      if amount < 1230 and amount >= 500 then review (829, 0)
      if amount <= 1000 then pay (499, 0)
      otherwise deny (771, 0)

- Right answer: the pay rule still decides its 499 records, as `amount < 1000` or `amount < 500` does, and 1,000 goes with the tier beside it. The ticket and README.md say that a rule gets a multiple with which it decides the same records if there is one, and loses its equals sign as needed. Nothing over 499 was ever paid.
- What it did: it pays all 100 claims of 1,000. The reading of "the same records" in NOTES.md allows this, but no owner would want that policy.

      if amount < 1000 and amount >= 500 then review (500, 0)
      if amount <= 1000 then pay (599, 100)
      otherwise deny (1000, 229)

**2. A rule with two groups is lost in rounding, though it would decide 120 records with no mistake.**
- Input: two records for each `state` s0 to s7, `vendor` v0 to v7 and `amount` 10, 20, and so on to 200. Of those over 150, leave out s0 and s1 with v0 or v1, and s2 with v2 to v7. That leaves 2,460. They're labeled by `if amount >= 130 and state is one of (s0, s1, s2) and vendor is not one of (v0, v1) then review` and `otherwise pay`, which is the list that's learned with no step. The step for `amount` is 80.
- Right answer: `if amount >= 160 and state is one of (s0, s1) then review` (120, 0) and `otherwise pay` (2340, 108). From 160 up, s2 no longer earns its place, and without it nor do v0 and v1. NOTES.md says that an `is not one of` with no name left is taken out of its rule, and none of README.md's reasons for leaving a rule out applies.
- What it did: only `otherwise pay` (2460, 228). Without the 20 records of s2 that are over 150, it gives the right rule.

### For the owner to decide
README.md or NOTES.md names each of these, but they could hurt, and nothing warns of them.
- **Should a rule that rounding takes under the minimum just vanish?** Its records can go to the opposite label. Take amounts 1 to 2,000, labeled pay under 500, review under 1,760 and else deny. A step of 500 gives `if amount >= 500 and amount < 2000 then review` and `otherwise pay`. So nothing is denied, and every amount from 2,000 up is paid. This is the first open question in NOTES.md.
- **Should rounding let in a category that was always refused?** Take three records for each vendor v0 to v9 and amount 10, 20, and so on to 400, except that v0 and v1 have none up to 100. The policy, which is learned, is `if amount < 140 and vendor is not one of (v0, v1) then pay` and `otherwise deny`. A step of 100 gives `if amount < 100 then pay`, which would pay both vendors.
- **Should a saved list's counts be checked?** One that's edited to say -1 covered and 9 mistakes is read and printed as it is.

### What else I tried, and found nothing wrong with
- 20,000 drawn histories with known policies, noise, missing values and varied options, each with and without steps. A separate reader of the printed rules checked the counts, limits, groups and exact decimal multiples. Every list read back the same from JSON.
- Narrow bands, rare labels, ties, a minimum just at and over a rule's size, and the smallest and largest limits. Steps from 5e-324 to 1e308, and 1/3.
- Keywords, commas, quotes and control characters in names. Malformed rules, CSV and JSON. Absent, mistyped and NaN values in `decide`.
- A million records with two fields took 8 s, and 12 s with a step. 50,000 that need about 70 rules took 13 to 21 s, and 14 to 29 s with a step. Each was timed once.
