// Clean histories that have more reasons for a decision than one rule has room for.
import rulelist { Example, Options, Record, learn, read_csv }
import ./reports { mistakes }

test "without groups, five kinds that are always denied are all denied, in five conditions" {
  lines = List.filled_by(12, kind => "{kind},{if kind < 5 { "deny" } else { "approve" }}\n")
  examples = read_csv("kind,y\n" + lines.join("").repeat(50), "y", [])
  list = learn(examples, Options { max_group_size: 1 })
  expect mistakes(list) == 0
  expect list.rows.sum(row => row.rule.conditions.size) == 5
}

test "rare reasons are found too, though a sweeping rule would be right 99 times in 100" {
  lines =
    List.filled_by(400, kind => if kind < 5 { "{kind},deny\n" } else { "k{kind % 50},approve\n" })
  expect mistakes(learn(read_csv("kind,y\n" + lines.join("").repeat(20), "y", []))) == 0
}

type Several = Int where 1 <= it <= 10

test "any way of sorting up to twenty kinds into two groups is learned exactly" (
  denied: Several,
  approved: Several,
  max_conditions: Several,
  seed: Int,
) {
  lines = List.filled_by(denied + approved, kind => "{kind},{kind < denied}\n")
  examples = read_csv("kind,y\n" + lines.join("").repeat(60), "y", [])
  expect mistakes(learn(examples, Options { max_rules: 20, max_conditions, seed })) == 0
}

// Each reason is a field of its own. `denials` says how many examples each one denies.
fn flagged(denials: [Count], approved: Size, is_numeric: Bool) -> List<Example> {
  var examples = List<Example>()
  for reason in 0..=denials.size {
    var record = Record()
    for field in 0..denials.size {
      flag = Int(field == reason)
      record["{field}"] = if is_numeric { :number(F64(flag)) } else { :category("{flag}") }
    }

    examples.append(match denials.get(reason) {
      some(count) => List.filled(count, Example { record, label: "deny" })
      none => List.filled(approved, Example { record, label: "approve" })
    })
  }

  examples
}

type Count = Int where 5 <= it <= 100
type Counts = List<Count> where 1 <= it.size <= 8

test "any number of separate reasons to deny is learned exactly" (
  denials: Counts,
  approved_hundreds: Several,
  is_numeric: Bool,
  seed: Int,
) {
  examples = flagged(denials, approved_hundreds * 100, is_numeric)
  expect mistakes(learn(examples, Options { seed })) == 0
}

test "small reasons are found where one held-out example wouldn't bear them out" {
  expect mistakes(learn(flagged([5; 8], 100, each(true, false)))) == 0
}

// Each of a hundred vendors has the same number of examples, and the first few are always denied.
fn vendors(denied: Int, examples_each: Size) -> List<Example> {
  lines = List.filled_by(100, vendor => "{vendor},{vendor < denied}\n")
  read_csv("vendor,y\n" + lines.join("").repeat(examples_each), "y", [])
}

test "ten small vendors that are always denied are all found" {
  expect mistakes(learn(vendors(10, 5))) == 0
}

test "so is any number of them that there's room for, however they're split" (
  denied: Several,
  extra: Several,
  seed: Int,
) {
  expect mistakes(learn(vendors(denied, 4 + extra), Options { seed })) == 0
}
