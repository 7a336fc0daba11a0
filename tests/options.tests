// Each option has the default that README.md gives, and reaches the search.
import rulelist { Example, HeldOutPercent, Options, learn, read_csv }
import ./reports { wordings }
import ./samples { loans }

test "the defaults are the documented ones" {
  expect Options {} == Options {
    fixed: [],
    forbidden: [],
    steps: Map(),
    max_rules: 10,
    max_conditions: 3,
    max_group_size: 15,
    min_coverage: 5,
    held_out_percent: 33,
    seed: 0,
  }
}

// `x is a` picks out the examples that are labeled p.
fn two_groups(p_count: Size, q_count: Size) -> List<Example> {
  read_csv("x,y\n" + "a,p\n".repeat(p_count) + "b,q\n".repeat(q_count), "y", [])
}

test "with no options, a rule needs five records" {
  expect wordings(learn(two_groups(5, 100))) == ["if x is a then p", "otherwise q"]
  expect wordings(learn(two_groups(4, 100))) == ["if x is b then q", "otherwise p"]
  expect wordings(learn(two_groups(4, 100), Options { min_coverage: 4 }))
    == ["if x is a then p", "otherwise q"]
}

test "with no options, learning stops at ten rules" {
  lines = List.filled_by(15, group => "{group},{group}\n".repeat(20))
  examples = read_csv("x,y\n" + lines.join(""), "y", [])
  expect learn(examples).rows.count(row => row.origin is :learned) == 10
  expect learn(examples, Options { max_rules: 50 }).rows.count(row => row.origin is :learned) == 14
}

// With many more records, the rule would be so far beyond chance as to need none held out.
fn finds_rule(held_out_percent: HeldOutPercent) -> Bool {
  learn(two_groups(6, 6), Options { held_out_percent }).rows.size > 1
}

// One example of each label is enough to bear a rule out, but it takes two to grow one.
test "the held-out share is pruned against, and the rest is grown on" {
  expect not finds_rule(each(1, 8))
  expect finds_rule(each(9, 33, 74))
  expect not finds_rule(each(75, 95))
}

// Each record here is worth a bit. The rule takes three to state, and needs fourteen more.
test "a rule that's never wrong needs none held out, if it's far beyond chance" {
  options = Options { held_out_percent: 1 }
  expect wordings(learn(two_groups(8, 8), options)) == ["otherwise p"]
  expect wordings(learn(two_groups(9, 10), options)) == ["if x is a then p", "otherwise q"]
}

test "some examples have to be held out, and some left to grow on" {
  expect HeldOutPercent.of(each(0, 100)) is none
  expect HeldOutPercent.of(each(1, 99)) is not none
}

test "on noisy labels, another seed can give another list, and the same seed never does" {
  examples = loans(200, 0.3, 1)
  lists = List.filled_by(6, seed => learn(examples, Options { seed }))
  expect lists.any(list => list != lists[0])
  for seed, list in lists { expect learn(examples, Options { seed }) == list }
}
