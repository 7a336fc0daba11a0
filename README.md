# rulelist
rulelist is a Stet package that turns past decisions into a short table of rules that people can read and programs can run. The first rule that a record matches decides it. Your handwritten rules stay on top, and the rest are learned from the records that they leave.

## Learning a list and running it
This program learns from 300 expense claims, and then decides a new one. To try it in this folder, run `stet run demo/main.stet`.

To try it in your own project, first run `stet add DIR team/rulelist`, where DIR is this folder. Save the program as src/main.stet, copy demo/expenses.csv beside it, and run `stet run src/main.stet`.

```stet
import team/rulelist { Options, Record, Rule }

const history: Str = embed "expenses.csv"

fn main() {
  examples = rulelist.read_csv(history, label: "decision", numeric: ["amount", "days_late"])
  list = rulelist.learn(examples, Options {
    fixed: [Rule.parse("if amount > 1000.00 then review")],
    forbidden: ["employee"],
    max_rules: 5,
    max_conditions: 3,
    min_coverage: 10,
  })

  Console.print("{list}")

  dinner: Record = Map.of_pairs([
    ("kind", :category("meal")),
    ("amount", :number(95.0)),
    ("receipt", :category("yes")),
    ("days_late", :number(3.0)),
  ])

  decision = list.decide(dinner)
  Console.print("The dinner gets `{decision.label}`, by: {list.rows[decision.row].rule}")
}
```

It prints:

```text
origin    covered  mistakes  rule
fixed          25         0  if amount > 1000.00 then review
learned        43         3  if days_late > 60 then reject
learned        35         0  if amount > 80 and kind is meal and receipt is yes then review
learned        29         0  if receipt is no then reject
fallback      168         3  otherwise approve
The dinner gets `review`, by: if amount > 80 and kind is meal and receipt is yes then review
```

`covered` counts the records that a rule decides, so it leaves out those that an earlier rule took. `mistakes` counts the covered records that have another label. These are the records that the list was learned from, so `recount` on others to see how well it holds up.

## Calls
| Call | What it does |
|-|-|
| `learn(examples, options)` | Returns a `RuleList`. Each of its `rows` has a `rule`, an `origin`, `covered` and `mistakes`. |
| `list.decide(record)` | Returns the `label`, and the `row` that gave it. |
| `list.recount(examples)` | Returns the same rules, with their counts on those examples. |
| `Rule.parse(wording)`, `Rule.new(conditions, label)` | Make a rule to fix. A learned row's `rule` will do too. |
| `Group.of(names)` | Makes the group for a condition's `:is_one_of(group)` or `:is_not_one_of(group)`, or returns none if there are no names. A group is read like any list. |
| `read_csv(text, label, numeric, separator)` | Reads examples. Columns that aren't `numeric` hold categories, and a blank cell is missing. A point is always a decimal point, so `1.500` is 1.5 with any separator. |
| `json.encode(list)`, `json.decode<RuleList>(text)` | Save a list and read it back. |

An `Example` has a `record` and a `label`. A `Record` maps each field's name to `:number(x)`, `:category(name)` or `:missing`.

### Options
| Option | Default | Meaning |
|-|-|-|
| `fixed` | `[]` | Rules to keep on top. The limits don't apply to them. |
| `forbidden` | `[]` | Fields that no rule may test. |
| `steps` | none | A step for each numeric field whose learned thresholds should be its multiples, as in `Map.of_pairs([("amount", 500.0), ("ratio", 0.05)])`. |
| `max_rules` | 10 | The most rules to learn, not counting the fallback. |
| `max_conditions` | 3 | The most conditions in a learned rule. A group counts as one. |
| `max_group_size` | 15 | The most names in a learned group. At 0 or 1, no group is learned. |
| `min_coverage` | 5 | The fewest records that a learned rule may decide. The categories in a group count together. |
| `held_out_percent` | 33 | The share of the records that each grown rule is pruned against, from 1 to 99. |
| `seed` | 0 | Chooses the held-out records. The same input always gives the same list. |

### What's refused
`learn` fails, and says why, if there are no examples, an example lacks a field that another has or that a fixed rule tests, a field mixes numbers and categories, or a number isn't finite. It also fails if a name in `forbidden` isn't a field of any example, or if a fixed rule tests a forbidden field or the wrong kind of value. `decide` fails if any field that the list tests is left out, of the wrong kind or not finite.

A `Step` is a finite number above zero, and the options can't hold any other. For a number from outside, use `Step.of(x)`, which returns none for the rest. `learn` fails with `UnknownStepField` if a step's name isn't a field of any example, and with `StepForCategories` if that field holds categories. Both name the field. A step for a forbidden field is accepted, whatever that field holds, and has no effect.

## Writing a rule
    if amount >= 5000 and region is not "New York" then review
    if state is one of (CA, "New York", TX) and amount > 1000 then review
    if kind is not one of (hotel, meal, "car, hired") then deny
    if score is missing then "ask a manager"
    otherwise approve

Numbers are tested with `<`, `<=`, `=`, `!=`, `>=` and `>`, and categories with `is`, `is not`, `is one of` and `is not one of`. Any field can be tested with `is missing` or `is not missing`, and a missing value passes no test but the first. A name that has a space or one of `"<>=!`, or is a keyword, goes in straight double quotes, as in JSON. Any other quotation marks are part of the name.

A group has one or more names between commas, in any order, and spaces around its commas and parentheses are optional. Inside a group, a name with a comma or a parenthesis needs quotes too, as in `"v17(old)"`, and `missing` without quotes is refused. `is not one of` holds for any category that isn't listed, even one that was never seen in learning.

## Round thresholds
Give a numeric field a step, and every learned threshold on it will be a whole multiple of that step. Fixed rules are never rounded.

```stet
list = rulelist.learn(examples, Options { steps: Map.of_pairs([("amount", 100.0)]) })
```

Say that there's a record for each amount from 1 to 1,000, and those over 730 were reviewed.

| Step | Learned rule | The list's mistakes |
|-|-|-|
| none | `if amount > 730 then review` | 0 |
| 100 | `if amount > 700 then review` | 30 |
| 250 | `if amount > 750 then review` | 20 |
| 2,000 | none | 270 |

### What a step does
The list is learned first, and then rounded from the top down. If a rule can decide the same records with a multiple, it gets one, and gains or loses its equals sign as needed, so `amount >= 160` may become `amount > 150`. Otherwise the threshold goes to the nearest multiple, or the larger on a tie, and keeps its comparison.

Zero and negative multiples count. Multiples are decimal, so three steps of 0.1 are 0.3. One with more than 15 digits, as with a step of 1/3, may only be held as the closest number, and print with its last digits off.

### What a step can cost
Rounding can change which records a rule gets, so compare the list with the one that you get without steps.
- **It can add mistakes,** since the records between a threshold and its multiple change hands.
- **It can cost a group a name,** if too few of the rule's records still speak for that name.
- **It can cost a whole rule.** A rule won't do if it now decides fewer than `min_coverage` records, leaves none for the fallback, or has another label commoner among its records. Then each of its thresholds in turn tries the multiple on its other side, and the first that will do is taken. If none will, the rule is left out.
- **It can take longer.** Steps usually add little to the time, but one that's too coarse for dozens of tiers can double it.

### Tiers keep their order
A list often divides one number into tiers, such as pay, then review, then deny. Reading up the amounts, even between and beyond your records, the rounded list gives the tiers in the order that the list with no step does, though some may drop out.

If rounding rule by rule would break that order, the tiers are rounded together, so that thresholds which met still meet. A tier that won't do, even the fallback's, tries the other multiple at each of its edges, and otherwise joins a tier beside it. So a threshold may gain or lose its equals sign, take the other multiple, or go.

### Limits on that order
If every rule can decide the same records with multiples, the tiers are only rounded together if that changes no decision on your records. That comes before the order, so two limits that met may part.

A fixed rule never moves, and what it decides doesn't count as a tier. So if it takes a tier in the middle, rounding can put a sliver of another tier on the wrong side of it.

Otherwise the order is kept for any list whose learned rules test just that number. For one that tests other fields too, there are more limits:
- Only one field with a step may have learned thresholds.
- The order is kept for the *usual* records. Those pass the other conditions of every rule with a threshold on that field, and get farthest past the rules with none. So a rule for blocked records, or `and blocked is no`, doesn't get in the way.
- Each rule with such a threshold has to decide some usual record, and there have to be usual amounts on both sides of each threshold. So a list with separate tiers for each kind of record is only rounded rule by rule.
- Two different thresholds with no usual amount between them may be separate limits, as in `amount > 2000 and receipt is no` and `amount <= 500 and kind is gift`. So the list is only rounded rule by rule if a record that isn't usual reaches either rule and passes its other conditions. The exception is a gap of a step at most, in a list whose rules with thresholds change only usual records' labels.

Even where the order isn't broken, the tiers are rounded together if that keeps more of them with fewer mistakes, and the rules with thresholds change only the labels of usual records.

## How it learns
### The search
For each label, it holds out a fresh share of the remaining records and grows a rule on the others. Each time, it adds the condition with the most information gain, of those that keep a fair share of the held-out records. It prunes the conditions that the held-out records don't bear out. Then it settles the thresholds on all the remaining records, unless that would save fewer mistakes.

After three tries for each label, it keeps the best rule, and removes the records that it covers. It stops at `max_rules`, or when no try gives a rule that explains more bits than it takes to state. The fallback gives the commonest label of what's left. Rules that turn out to change no decision, or to add more mistakes than they save, are dropped.

It learns two lists that way. In one, the best rule is the one that saves the most mistakes. In the other it's the surest, which leaves the smallest share of other labels, compared with their share before. You get the list whose mistakes and conditions add up to less, or the first if they tie.

### Groups
A group is tried only if it explains more bits than it takes to choose its names from all the field's categories, which keeps out most groups that look good by chance. After pruning, the names are chosen afresh on all the remaining records. Each has to earn its place, on the records that reach the rule and pass its other conditions. In `is one of`, at least two of them have that category and the rule's label, and in `is not one of`, at least two have that category and another label.

### Rules that are never wrong
Growing can miss a narrow reason when broad conditions gain more. So for each place in the list, from the top down, it then looks for one condition that's never wrong on the records that get there, and that explains 14 bits more than it takes to state. Chance does that about one time in ten thousand at most, so no held-out records are needed, and any seed will do.

The condition that puts the most records right gets a rule there, if the list then makes fewer mistakes. If the list is full, the rule that saves the fewest goes. A reason that's only nearly always right has to be grown, and may still be missed.

### What it can miss
The search is greedy, so a shorter or better list may exist, and a pattern that shows in no single field may be missed. A handful of records may be too few to support any rule.

## How long it takes
With 20 fields and three labels, 5,000 records take about 0.3 seconds for two rules and 1 second for ten, and 50,000 take about 3 and 20 seconds. The time also grows with the number of labels, so 4,000 records with 2,000 labels take 8 seconds.

Rules with hundreds of conditions are slow to prune, and groups with thousands of names are slow to run. Groups save time when they save rules, but looking for them among thousands of categories can add half as much again.

## What's proved
`learn` refuses the bad input that's listed under [What's refused](#whats-refused), and no other. When it refuses because there are no examples, or because of a forbidden name or a step's field, the reason that it gives is true.

Whenever `learn` returns a list, with or without steps:
- `decide` accepts every example's record. Each row's `covered` and `mistakes` are exactly what running the list on the examples gives, and each example is counted once.
- The fixed rules come first, in their order, with their wording, conditions and labels unchanged. `Rule.parse` keeps the words that you gave it.
- No rule has a condition on a forbidden field.
- Each learned rule decides at least `min_coverage` examples, and at least one. It has at most `max_conditions` conditions. There are at most `max_rules` learned rules.
- Each learned group has from two to `max_group_size` names, and each name earns its place in the finished list, as under [Groups](#groups).
- Each learned threshold on a field with a step is a whole multiple of that step, by the package's own arithmetic. That arithmetic, which makes three steps of 0.1 exactly 0.3, is only tested.
- If it finds that every such threshold is a multiple already, rounding changes no example's label. That it recognizes every multiple, and that steps play no part before rounding, is only tested.
- No label is commoner than a learned rule's own among the examples that it decides.
- The fallback gives the commonest label of the examples that reach it, or of all of them if the fixed rules leave none. A tie goes to the label that sorts first. The last learned rule never has the fallback's label.
- The learned rules and the fallback together make no more mistakes on the examples than any single label would in their place.
- Striking out any one learned rule leaves at least as many mistakes on the examples, or else leaves a later rule or the fallback without the label that's promised above.

The promises on a learned rule's coverage, groups and label hold because each rule is checked, when it's learned, when it's rounded and when a rule is put above it, and is dropped if it falls short. Nothing proves that a good rule is found or kept.

A rule matches a record just when each of its comparisons and tests is true of that field's value, with missing values as under [Writing a rule](#writing-a-rule). That covers every record that `decide` accepts.

`decide` answers just when the record has every field that the list tests, with a value that's missing, or of the right kind and finite. It gives the label of the first rule that matches. `recount` succeeds just when that's so of every example, and then gives the same rules with exact counts. Neither can panic or loop forever.

The definitions are in src/meaning.stet, src/lists.stet, src/promises.stet, src/multiples.stet and src/harms.stet.

## What's only tested or checked
- **The search.** The proofs would allow a list with no learned rules. Tests cover how good the rules are, growing and pruning, which of the two lists is returned, that a condition that's never wrong is found, that rules which change no decision are dropped, round thresholds, ties between fields, the defaults, and the effect of `seed` and `held_out_percent`. They also cover that a forbidden field's values have no effect on the list.
- **Which groups are learned.** Tests cover that true groups are found and lucky ones aren't, that a group is sorted, has no repeats and takes its shorter form, and that a rule names a field's categories once.
- **What rounding changes.** The proofs would allow any multiple, however far off, and the loss of any learned rule, so compare the list with the one that you get without steps. Tests cover which multiple is chosen, which rules and names survive, that separate limits are each rounded by themselves, that tiers keep their order, and that the order changes no decision where every rule can decide the same records. They also cover that a step for a forbidden field has no effect.
- **That `learn` finishes without a panic.** Some of its indexes and sums are checked at run time, and aren't proved. It's tested on generated records, extreme numbers and awkward names, and on 50,000 records.
- **Words.** The proofs are about a rule's conditions. That its wording says the same is tested, partly by a separate reader of the printed rules. So are the printed table, CSV and JSON, and that a rule with a group reads back the same once it's printed or saved.
- **Which value a refusal blames,** and each refusal's message. It's only proved that the field which a `BadExample` or a `BadField` names is absent, not finite, or of the kind that it complains of.
- **A list that's read from JSON** is checked at run time to end with a rule that matches every record. Its counts and origins are taken on trust.

## Where the code is
rulelist.stet has the public names, and src/learner.stet calls each stage of learning in turn.

| Folder | What's there |
|-|-|
| src/ | Records, rules and lists, how they're read and run, and the promises. |
| src/search/ | Growing, pruning and choosing rules, and finding those that are never wrong. |
| src/groups/ | Which names earn a place in a group, and its shorter form. |
| src/drafts/ | Checking rules against the promises, dropping needless ones and adding the fallback. |
| src/rounding/ | Rounding a list to its steps, rule by rule or with its tiers together. |
| src/tiers/ | Reading a list as tiers, moving their edges and judging their order. |
| tests/ | Tests of the public calls. Their shared helpers are in inputs.tests, samples.tests and reports.stet. A module's own tests are beside it. |
| test/ | Scripts that learn from large histories. |

To check a change, run `stet prove --thorough` and then `stet test --thorough --scripts`.
