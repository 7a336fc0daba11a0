# Reviews

## 2027-01-08, at e5a3670
This second review looked mostly at the search, which the first one below found nothing wrong with. I found two bugs, neither with steps. The code hasn't changed, so the first review's two still stand. Options are the defaults unless given, and counts are (covered, mistakes).

### Bugs
Both use this history, for some N. The numeric fields `a`, `b` and `c` each run from 0 to 3, and `blocked` is yes or no. For each of the 64 combinations, with `c` changing fastest, there are N records that aren't blocked. The first N × (a + b + c) / 20 of them are labeled deny and the rest pay, so no combination is more than 45% denied. Then come 64 blocked records, one for each combination, all labeled deny.

The best list for any N is `if blocked is yes then deny` and `otherwise pay`. It's learned when N is 20, or when `a`, `b` and `c` are forbidden.

**1. A reason that's always denied is missed altogether, when other fields only make denial likelier.**
- Input: N is 200, which makes 12,864 records.
- Right answer: `if blocked is yes then deny` (64, 0) and `otherwise pay` (12800, 2880). That's one condition, never wrong, with far more than the minimum. README.md warns of missing a pattern that shows in no single field, or that has a handful of records, and this is neither. It also says that a better list may exist, but no owner would accept an empty one here.
- What it did: only `otherwise pay` (12864, 2944), which pays every blocked record. It did the same for each seed from 0 to 9, and with `max_rules` at 100.
- Drawn histories do it too. I drew 20 of 20,000 records, with `a`, `b` and `c` from 0 to 99. About 100 records in each were blocked and denied, and the rest were denied with a chance of 0.45 × (a + b + c) / 300. Eighteen gave no rule at all, and the other two paid most of the blocked records.

**2. The list keeps a rule whose only effect is to add mistakes.**
- Input: N is 100, which makes 6,464 records.
- Right answer: `if blocked is yes then deny` (64, 0) and `otherwise pay` (6400, 1440). That's the list below with its first line struck out, so it's shorter and makes 36 fewer mistakes.
- What it did: it put an exception above the true rule. The only decisions that this changes are those of 36 blocked records, which it pays, though all were denied. A reader would conclude that being blocked doesn't matter when `a` and `c` are low. Nine of the seeds from 0 to 9 gave such a rule, and the tenth gave no rules.

      if a < 3 and c < 3 then pay (3636, 666)
      if blocked is yes then deny (28, 0)
      otherwise pay (2800, 810)

### For the owner to decide
README.md or NOTES.md names each of these, but they could hurt.
- **Should a rule that's left out use up one of `max_rules`?** With N at 100 and `max_rules` at 3, each of ten seeds gave no rules at all, though the default limit gives a list of only two.
- **Is the time for many labels acceptable?** Take 20,000 records, 500 vendors that each belong to one of 100 accounts, which are the labels, and ten numeric fields of noise. With `max_rules` at 100, the list was right, but took 154 s. It was timed once.
- **Should a clean history of many small categories give nothing?** Take 5,000 vendors with ten records each, where half the vendors always have one label and half the other. The list is only a fallback, with 25,000 mistakes, even with `max_rules` at 500. With `max_group_size` at 5,000 it makes none.
- **Should a fixed rule with a mistyped group be accepted?** `if kind is hotel,meal then deny` names one category that no record has, so it never applies. Its count of 0 is the only sign.

### What else I tried, and found nothing wrong with
- 4,000 drawn histories with a known policy and no noise. Over nine in ten were learned with no mistakes, and the worst had 3.2%.
- 12,000 drawn histories, each with and without steps, against a separate reader. It looked for a multiple that decides the same records but wasn't used, a rule that changes no decision, a group in its longer form, and a field's categories named twice. The one such multiple was explained by a name that no longer earned its place.
- Tiers, alternating bands, both tails, missing values as a reason, a minimum over the rare label's size, and held-out shares from 1 to 99.
- The same records two to five times over. Five copies of 300 coin tosses with ids give nine rules and no mistakes, as a copy counts as another record.
- 1,000 fixed rules, a fixed group of 2,000 names, a fixed `otherwise`, 2,000 fields, and limits of a billion. Each took under 7 s.
- CSV with bare CRs, stray and unclosed quotes, blank lines and a repeated header.

## 2027-01-08, at c2453d6
I found two bugs, both with steps. Options are the defaults unless given, and counts are (covered, mistakes).

### Bugs
**1. Rounding opens a hole between two tiers, so 999 is reviewed, 1,000 is paid and 1,001 is denied.**
- Input: one record for each `amount` from 1 to 2,000, in order, and then 99 more of 1,000. Those under 500 are labeled pay, the others under 1,230 review, and the rest deny. The step is 500. With no step, the list makes no mistakes:

      if amount < 1230 and amount >= 500 then review (829, 0)
      if amount <= 1000 then pay (499, 0)
      otherwise deny (771, 0)

- Right answer: the pay rule still decides its 499 records, as `amount < 1000` or `amount < 500` does, and 1,000 goes with the tier beside it. The ticket and README.md say that a rule gets a multiple with which it decides the same records if there is one, and loses its equals sign as needed. Nothing over 499 was ever paid.
- What it did: it pays all 100 claims of 1,000. The reading of "the same records" in NOTES.md allows this, but no owner would want that policy.

      if amount < 1000 and amount >= 500 then review (500, 0)
      if amount <= 1000 then pay (599, 100)
      otherwise deny (1000, 229)

**2. A rule with two groups is lost in rounding, though it would decide 120 records with no mistake.**
- Input: two records for each `state` s0 to s7, `vendor` v0 to v7 and `amount` 10, 20, and so on to 200. Of those over 150, leave out s0 and s1 with v0 or v1, and s2 with v2 to v7. That leaves 2,460. They're labeled by `if amount >= 130 and state is one of (s0, s1, s2) and vendor is not one of (v0, v1) then review` and `otherwise pay`, which is the list that's learned with no step. The step for `amount` is 80.
- Right answer: `if amount >= 160 and state is one of (s0, s1) then review` (120, 0) and `otherwise pay` (2340, 108). From 160 up, s2 no longer earns its place, and without it nor do v0 and v1. NOTES.md says that an `is not one of` with no name left is taken out of its rule, and none of README.md's reasons for leaving a rule out applies.
- What it did: only `otherwise pay` (2460, 228). Without the 20 records of s2 that are over 150, it gives the right rule.

### For the owner to decide
README.md or NOTES.md names each of these, but they could hurt, and nothing warns of them.
- **Should a rule that rounding takes under the minimum just vanish?** Its records can go to the opposite label. Take amounts 1 to 2,000, labeled pay under 500, review under 1,760 and else deny. A step of 500 gives `if amount >= 500 and amount < 2000 then review` and `otherwise pay`. So nothing is denied, and every amount from 2,000 up is paid. This is the first open question in NOTES.md.
- **Should rounding let in a category that was always refused?** Take three records for each vendor v0 to v9 and amount 10, 20, and so on to 400, except that v0 and v1 have none up to 100. The policy, which is learned, is `if amount < 140 and vendor is not one of (v0, v1) then pay` and `otherwise deny`. A step of 100 gives `if amount < 100 then pay`, which would pay both vendors.
- **Should a saved list's counts be checked?** One that's edited to say -1 covered and 9 mistakes is read and printed as it is.

### What else I tried, and found nothing wrong with
- 20,000 drawn histories with known policies, noise, missing values and varied options, each with and without steps. A separate reader of the printed rules checked the counts, limits, groups and exact decimal multiples. Every list read back the same from JSON.
- Narrow bands, rare labels, ties, a minimum just at and over a rule's size, and the smallest and largest limits. Steps from 5e-324 to 1e308, and 1/3.
- Keywords, commas, quotes and control characters in names. Malformed rules, CSV and JSON. Absent, mistyped and NaN values in `decide`.
- A million records with two fields took 8 s, and 12 s with a step. 50,000 that need about 70 rules took 13 to 21 s, and 14 to 29 s with a step. Each was timed once.
