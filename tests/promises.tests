// Checks the promises as a reader would, by applying each rule's printed words to the records.
import rulelist { Decision, Options, Record, Rule, Value, learn }
import ./reports { mistakes, wordings }
import ./samples { loans }

type Few = Int where 0 <= it <= 4
type Minimum = Int where 0 <= it <= 60
type Count = Int where 1 <= it <= 150
type Field = id | age | score | amount | home

table Handwritten | field: Field | wording: Str {
  young           | :age         | "if age < 30.0   then review"
  owner           | :home        | "if home is owned then approve"
  housed          | :home        | "if home is one of (rented, boat) then call"
  unusual         | :home        | "if home is not one of (rented, owned) then call"
  scored          | :score       | "if score is not missing and score >= 800 then deny"
  unused          | :amount      | "if amount > 1e9 then call"
}

fn reads_true(wording: Str, record: Record) -> Bool {
  if wording.starts_with("otherwise ") { return true }
  wording.trim_prefix("if ").cut_text(" then ").0.split_text(" and ").all(condition => {
    words = condition.words().list()
    describes(words[1..], record[words[0]])
  })
}

fn describes(words: [Str], value: Value) -> Bool {
  match words {
    ["is", "missing"] => value == :missing
    ["is", "not", "missing"] => value != :missing
    ["is", name] => value == :category(name)
    ["is", "not", name] => value != :missing and value != :category(name)
    ["is", "one", "of", ..] => is_listed(value, words[3..])
    ["is", "not", "one", "of", ..] => value != :missing and not is_listed(value, words[4..])
    ["<", limit] => value is :number(n) and n < number(limit)
    ["<=", limit] => value is :number(n) and n <= number(limit)
    [">", limit] => value is :number(n) and n > number(limit)
    [">=", limit] => value is :number(n) and n >= number(limit)
    else => panic("no rule here is worded like that")
  }
}

fn is_listed(value: Value, words: [Str]) -> Bool {
  words.any(word => value == :category(word.trim_chars(ascii_set("(,)"))))
}

fn number(text: Str) -> F64 { text.to_float() else panic("a limit is a number") }

// The steps here are whole numbers.
fn check_steps(wording: Str, options: Options) {
  words = wording.words().list()
  for at, word in words {
    if options.steps.get(word) is some(step) and words[at + 1] != "is" {
      expect words[at + 2].to_int() is some(limit) and F64(limit).floor_mod(step) == 0.0
    }
  }
}

fn check_promises(examples: [rulelist.Example], options: Options) {
  list = learn(examples, options)
  printed = wordings(list)
  fixed_count = options.fixed.size
  expect printed[..fixed_count] == options.fixed.map(rule => rule.wording)
  expect printed.size <= fixed_count + options.max_rules + 1

  var covered = List.filled(printed.size, 0), wrong = List.filled(printed.size, 0)
  for example in examples {
    row = printed.find_where(wording => reads_true(wording, example.record))
      else panic("no rule matches")
    label = printed[row].words().last() else panic("a rule has a label")
    expect list.decide(example.record) == Decision { label, row }
    covered[row] += 1
    wrong[row] += Int(label != example.label)
  }

  expect list.rows.map(row => row.covered) == covered
  expect list.rows.map(row => row.mistakes) == wrong
  for at in fixed_count..printed.size - 1 {
    expect covered[at] >= max(options.min_coverage, 1)
    expect printed[at].count(" and ") < options.max_conditions
    expect not printed[at].words().any(word => options.forbidden.has(word))
    check_steps(printed[at], options)
  }

  // The learned rules never make the list worse than it would be without them.
  expect mistakes(list) <= mistakes(learn(examples, Options { ..options, max_rules: 0 }))
}

test "the promises hold for any options" (
  count: Count,
  noise: Few,
  seed: Int,
  handwritten: List<Handwritten>,
  forbidden: Field?,
  max_rules: Few,
  max_conditions: Few,
  min_coverage: Minimum,
  held_out_percent: rulelist.HeldOutPercent,
) {
  check_promises(loans(count, F64(noise) / 20.0, seed), Options {
    fixed: handwritten.filter(one => one.field != forbidden).map(one => Rule.parse(one.wording)),
    forbidden: if forbidden is some(field) { [field.name] } else { [] },
    max_rules,
    max_conditions,
    min_coverage,
    held_out_percent,
    seed,
  })
}

type Coarseness = Int where 1 <= it <= 500

test "they hold with any steps" (
  seed: Int,
  handwritten: Handwritten?,
  coarseness: Coarseness,
  max_conditions: Few,
  min_coverage: Minimum,
) {
  step = rulelist.Step(F64(coarseness))
  check_promises(loans(250, 0.05, seed), Options {
    fixed: if handwritten is some(one) { [Rule.parse(one.wording)] } else { [] },
    steps: Map.of_pairs([("score", step), ("amount", step * 70.0), ("age", 7.0)]),
    max_conditions,
    min_coverage,
  })
}

// The policy's rules overlap, and each matches 60 to 100 of these examples.
test "the promises hold where the limits bite" {
  check_promises(loans(600, 0.05, 1), Options {
    fixed: each([], [Rule.parse(Handwritten.young.wording)].list()),
    max_conditions: each(1, 3),
    min_coverage: each(50, 60, 70, 80, 100, 601),
  })
}

// All the numbers are whole, and the amounts are in hundreds.
test "steps as fine as the numbers themselves change no decision" (seed: Int) {
  examples = loans(250, 0.1, seed)
  plain = learn(examples)
  stepped = learn(examples, Options {
    steps: Map.of_pairs([("score", 1.0), ("amount", 100.0), ("age", 1.0)]),
  })

  for example in examples {
    expect stepped.decide(example.record) == plain.decide(example.record)
  }
}

test "a forbidden field has no more effect than if it weren't there" {
  field = each(Field.all).name
  examples = loans(600, 0.05, 1)
  var without = copy examples
  for edit example in without { example.record.swap_remove(field) }
  expect learn(examples, Options { forbidden: [field] }) == learn(without)
}

test "with every field forbidden, there's only the fallback" {
  forbidden: List<Text> = Field.all.map(field => field.name)
  expect wordings(learn(loans(200, 0.0, 1), Options { forbidden })) == ["otherwise approve"]
}
