# Notes

## Open questions about the spec
- **What if a fixed rule tests a forbidden field?** It can't both keep its wording and leave the field out, so learning is refused, and the failure names the rule and the field.
- **Do the limits apply to fixed rules?** We say no. The limits on length, count and coverage are for learned rules. The closing `otherwise` line isn't a learned rule either.
- **Who chooses the held-out records?** The package does, afresh for each rule, from a seed. The reported counts are over all the records, whether or not they were held out.
- **Should `1.500` be refused in a CSV with semicolons?** It's read as 1.5, though such files often mean 1500. The alternative is to refuse it unless the caller names the decimal mark.
- **Should a fixed rule be refused if no record has its category?** It's kept, since it may be meant for future records. But `is 'meal'` or `is Meal` then matches nothing, and `is not Meal` every category, and only the counts show it.
- **Should a saved list's counts and origins be checked?** They're taken on trust, even if a count is negative, and no decision depends on them. Impossible ones could be refused, but only `recount` can tell whether a count is true.

## Rules that must always hold
1. The coverage and mistakes beside each rule are exactly what I get by running the finished list on my records.
2. My fixed rules are at the top, in my order and in my words.
3. A field that I forbade appears in no rule.
4. No learned rule decides fewer of my records than the minimum that I chose. A record that an earlier rule took doesn't count.
5. There are no more learned rules than I allowed, and none is longer than I allowed.
6. Every record gets one decision, from the first rule that it matches.
7. `learn`, `decide` and `recount` refuse my input only for a reason that README.md gives.
8. The learned rules never leave me with more mistakes on my records than I'd have without them.

## Other rules that a user would notice
- Field names, categories and labels are compared exactly, so case and spaces matter. In a CSV, only numbers are trimmed.
- A CSV row with a blank label is refused, and a column with no name is left out.
- A forbidden field has no effect on the list, and its values aren't checked. Other fields that give away the same thing are still used.
- A fixed rule stays even if it's wrong, repeated or covers nothing.
- A learned rule tests one category at a time, and never uses `=` or `!=`. Its conditions are in the order of their fields' names.
- The order of a record's entries has no effect. Of two fields that gain the same, a rule tests the one whose name sorts first.
- A learned threshold is the roundest number between the two values that it separates.
- A learned rule decides at least one record, even if the minimum is 0, and leaves at least one for the fallback.
- A rule has to save a mistake when it's learned, unless its label is the commonest among the records that remain then.
- No other label is commoner among the records that a learned rule decides.
- A learned rule that changes no decision on my records is left out, unless a later rule or the fallback would then no longer have its records' commonest label. So the last learned rule never has the fallback's label.
- A rule that's left out still used up one of `max_rules`.
- A tie for the fallback goes to the label that sorts first. If the fixed rules leave no records, it's the commonest label of all.
- In a learned rule or a refusal, a name's control characters and marks of text direction are printed as JSON escapes. A fixed rule is printed as it was written, even over several lines.
