# Notes

## Rules that must always hold
1. Every record gets one decision, from the first rule that it matches.
2. The coverage and mistakes beside each rule are exactly what I get by running the finished list on all my records.
3. My fixed rules are at the top, in my order and in my words.
4. A field that I forbade appears in no rule.
5. No learned rule decides fewer of my records than the minimum that I chose. A record that an earlier rule took doesn't count.
6. There are no more learned rules, conditions in a learned rule or names in a learned group than I allowed.
7. `learn`, `decide` and `recount` refuse my input only for a reason that README.md gives.
8. The learned rules never leave me with more mistakes on my records than I'd have without them. Nor does striking out one of them leave fewer, unless a later rule or the fallback would then no longer have its records' commonest label.
9. Every name in a learned group earns its place in the finished list, as README.md defines that.
10. A rule with a group, printed or saved and then read back, decides every record as it did.
11. Every learned threshold on a field with a step is a whole multiple of that step.
12. Rounding keeps the tiers of one number in their order, within the limits that README.md gives.
13. Steps change no decision on my records if every threshold that they apply to is a multiple already. Keeping tiers in order changes none if every learned rule can decide the same records with multiples.

## Other rules that a user would notice
### Input and printing
- Field names, categories and labels are compared exactly, so case and spaces matter.
- In a CSV, only numbers are trimmed, a row with a blank label is refused, and a column with no name is left out.
- A forbidden field's values aren't checked. Other fields that give away the same thing are still used.
- A step for a field whose values are all missing is accepted.
- A fixed rule stays even if it's wrong, repeated or covers nothing. It may name a category that no record has, in a group too.
- In a learned rule or a refusal, a name's control characters and marks of text direction are printed as JSON escapes. A fixed rule is printed as it was written, even over several lines.

### Learned rules
- A learned rule never uses `=` or `!=`. Its conditions are in the order of their fields' names.
- The order of a record's entries has no effect. Of two fields that gain the same, a rule tests the one whose name sorts first.
- On a field with no step, a learned threshold is the roundest number between the two values that it separated when it was learned.
- A learned rule leaves at least one record for the fallback. It has to save a mistake when it's learned, unless its label is the commonest among the records that remain then.
- A rule that changes no decision stays only if, without it, a later rule or the fallback would no longer have its records' commonest label.
- A rule that's left out still used up one of `max_rules`, though a condition that's never wrong may take its place. In a full list, that condition is itself left out if it saves the fewest mistakes.

### Groups
- A group that's handwritten or made from its parts keeps its names' order and repeats, and stays a group even with one name. A learned group is sorted by its names' bytes, and a single learned name is written with `is` or `is not`.
- Where either form of group would do, a learned rule has the one with fewer names, and `is one of` on a tie. Either would do when both pick out the same records, of those that reach the rule in the finished list and pass its other conditions, and each name in the other form would earn its place. A single name needn't.
- When groups are allowed, a learned rule names a field's categories in one condition at most. When they aren't, it may have several `is not` for one field.
- If rounding leaves a group no name, `is not one of` is taken out of its rule, and a rule with `is one of` tries its other multiples, or is left out.

### Rounding
- When rules are rounded one by one, "the same records" are those that the unrounded rule would decide below the rounded rules above it.
- Of several multiples that decide the same records, a threshold takes the nearest, or the larger on a tie. But one that still passes every record that only an `is not one of` keeps out comes first. If only some of a rule's thresholds have such a multiple, those are rounded first, in the rule's order.
- The other multiple keeps the learned comparison. A threshold that's a multiple already has no other, and nor does a rule that the rounded rules above it leave no record.
- A multiple that's too large to hold at all is passed over for the one on the other side.
- The order of tiers is kept even if the list with no step makes mistakes. Its tiers are then the labels that it gives, reading up the records' amounts.
- Thresholds that make one edge follow the first that a record that isn't usual reaches, or else the first in the list. The edge takes a multiple that keeps those records on their sides too, if there's one.
- A tier that has to go joins the neighbor with which the list makes fewer mistakes, or the higher one on a tie. If a rule then loses its last threshold on a field that some records are missing, it gets `is not missing` in its place.
