# Notes

## Open questions about the spec
None.

## Rules that must always hold
1. The coverage and mistakes beside each rule are exactly what I get by running the finished list on my records.
2. My fixed rules are at the top, in my order and in my words.
3. A field that I forbade appears in no rule.
4. No learned rule decides fewer of my records than the minimum that I chose. A record that an earlier rule took doesn't count.
5. There are no more learned rules than I allowed, and none is longer than I allowed.
6. Every record gets one decision, from the first rule that it matches.
7. `learn`, `decide` and `recount` refuse my input only for a reason that README.md gives.
8. The learned rules never leave me with more mistakes on my records than I'd have without them.
9. Every name in a learned group earns its place, on the records that no earlier rule of the finished list takes and that pass the rule's other conditions. In `is one of`, at least two of them have that category and the rule's label. In `is not one of`, at least two have that category and another label.
10. No learned group has more names than I allowed.
11. A rule with a group, printed or saved and then read back, decides every record as it did.
12. Every learned threshold on a field with a step is a whole multiple of that step.
13. Striking out a learned rule never leaves fewer mistakes on my records, unless a later rule or the fallback would then no longer have its records' commonest label.
14. Rounding keeps the tiers of one number in their order, within the limit that README.md gives.
15. If every learned threshold on a field with a step is already a multiple of it, the steps change no decision on my records.
16. If every learned rule can decide the same records with multiples, keeping tiers in order changes no decision on my records.

## Other rules that a user would notice
- Field names, categories and labels are compared exactly, so case and spaces matter. In a CSV, only numbers are trimmed.
- A CSV row with a blank label is refused, and a column with no name is left out.
- A forbidden field has no effect on the list, and its values aren't checked. Other fields that give away the same thing are still used.
- A fixed rule stays even if it's wrong, repeated or covers nothing. It may name a category that no record has, in a group too.
- A group that's handwritten or made from its parts keeps its names' order and repeats, and stays a group even with one name.
- A learned rule never uses `=` or `!=`. Its conditions are in the order of their fields' names.
- A learned group has two or more names, sorted by their bytes, with no repeats. A single name is written with `is` or `is not`.
- Where either form of group would do, a learned rule has the one with fewer names, and `is one of` on a tie. Either would do when both pick out the same records, of those that no earlier rule of the finished list takes and that pass its other conditions, and each name in the other form would earn its place. A single name needn't.
- When groups are allowed, a learned rule names a field's categories in one condition at most. When they aren't, it may have several `is not` for one field.
- One condition that's never wrong, far beyond chance, gets a rule whatever the seed, if the list then makes fewer mistakes. In a full list, the rule that saves the fewest makes room for it. So with one rule allowed, a rule that saves more still wins.
- The package chooses the held-out records, afresh for each rule that it grows. The reported counts are over all the records, held out or not.
- The order of a record's entries has no effect. Of two fields that gain the same, a rule tests the one whose name sorts first.
- On a field with no step, a learned threshold is the roundest number between the two values that it separated when it was learned.
- Steps round the list that I'd get without them, from the top down, unless the tiers have to be rounded together. "The same records" are those that the unrounded rule would decide below the rounded rules above it.
- Of several multiples that decide the same records, a threshold takes the nearest, or the larger on a tie. But one that still passes every record that only an `is not one of` keeps out comes first. If a rule's thresholds can all be rounded so that it decides the same records, they are. If not, those that can are rounded first, in the rule's order.
- The other multiple keeps the learned comparison. A threshold that's a multiple already has no other, and nor does a rule that the rounded rules above it leave no record.
- The order of tiers is kept even if the list with no step makes mistakes. Its tiers are then the labels that it gives, reading up the records' amounts.
- Thresholds that make one edge follow the first that a record that isn't usual reaches, or else the first in the list. The edge takes a multiple that keeps those records on their sides too, if there's one.
- When tiers are rounded together, one that has to go joins the neighbor with which the list makes fewer mistakes, or the higher one on a tie.
- If a rule loses its last threshold on a field that some records are missing, it gets `is not missing` in its place.
- A multiple of 16 or more digits, as with a step of 1/3, is the closest number, so it may print with its last digits off. A multiple that's too large to hold at all is passed over for the one on the other side.
- A name that no longer earns its place after rounding leaves its group. If none is left, `is not one of` is taken out of its rule, and a rule with `is one of` tries its other multiples, or is left out.
- A step for a field whose values are all missing is accepted.
- A learned rule decides at least one record, even if the minimum is 0, and leaves at least one for the fallback.
- A rule has to save a mistake when it's learned, unless its label is the commonest among the records that remain then.
- No other label is commoner among the records that a learned rule decides.
- A learned rule that changes no decision on my records is left out, unless a later rule or the fallback would then no longer have its records' commonest label. So the last learned rule never has the fallback's label.
- A rule that's left out still used up one of `max_rules`, though a condition that's never wrong may take its place.
- A tie for the fallback goes to the label that sorts first. If the fixed rules leave no records, it's the commonest label of all.
- In a learned rule or a refusal, a name's control characters and marks of text direction are printed as JSON escapes. A fixed rule is printed as it was written, even over several lines.
