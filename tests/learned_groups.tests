// Which groups are learned, and that none is when they're turned off.
import rulelist { Example, Options, Rule, learn, read_csv }
import ./insurance { draw_claims }
import ./reports { mistakes, summary }
import ./samples { invoices }

fn twelve_kinds() -> List<Example> {
  lines = List.filled_by(12, at => {
    "k{(at + 1).zero_pad(2)},{if [2, 3, 5, 7, 11].has(at + 1) { "deny" } else { "approve" }}\n"
  })

  read_csv("kind,y\n" + lines.map(line => line.repeat(50)).join(""), "y", [])
}

test "five denied kinds get one rule, whose group is one condition and has one coverage" (
  seed: Int,
) {
  options = each(Options {}, Options { min_coverage: 200 }, Options { max_conditions: 1 })
  expect summary(learn(twelve_kinds(), Options { ..options, seed })) == [
    "if kind is one of (k02, k03, k05, k07, k11) then deny (250, 0)",
    "otherwise approve (350, 0)",
  ]
}

test "with three names to a group, they take two rules" (seed: Int) {
  list = learn(twelve_kinds(), Options { max_group_size: 3, seed })
  expect list.rows.size == 3 and mistakes(list) == 0
}

test "a learned group leaves out the kinds that a fixed group took" (seed: Int) {
  fixed = [Rule.parse("if kind is one of (k11, k01) then deny")].list()
  expect summary(learn(twelve_kinds(), Options { fixed, seed })) == [
    "if kind is one of (k11, k01) then deny (100, 50)",
    "if kind is one of (k02, k03, k05, k07) then deny (200, 0)",
    "otherwise approve (300, 0)",
  ]
}

test "a rule's exceptions are named, if they're the fewer" (seed: Int) {
  expect summary(learn(invoices(), Options { seed })) == [
    `if amount >= 160 and vendor is not one of (v04, v09, "v17(old)") then review (270, 0)`,
    "otherwise pay (930, 0)",
  ]
}

test "small categories reach the minimum together" (seed: Int) {
  lines = List.filled_by(40, vendor => "{vendor},{vendor < 6}\n")
  examples = read_csv("vendor,y\n" + lines.join("").repeat(3), "y", [])
  expect summary(learn(examples, Options { min_coverage: each(5, 18), seed }))
    == ["if vendor is one of (0, 1, 2, 3, 4, 5) then true (18, 0)", "otherwise false (102, 0)"]
}

test "a group that denies doesn't take in kinds that are mostly approved" (seed: Int) {
  lines = List.filled_by(30, kind => {
    denials = if kind < 3 { 40 } else if kind < 9 { 12 } else { 0 }
    "{kind},deny\n".repeat(denials) + "{kind},approve\n".repeat(40 - denials)
  })

  expect summary(learn(read_csv("kind,y\n" + lines.join(""), "y", []), Options { seed }))
    == ["if kind is one of (0, 1, 2) then deny (120, 0)", "otherwise approve (1080, 72)"]
}

test "small categories that overflow one group get another" {
  lines = List.filled_by(100, vendor => "{vendor},{vendor < 30}\n")
  examples = read_csv("vendor,y\n" + lines.join("").repeat(each(3, 5)), "y", [])
  list = learn(examples, Options { seed: each(0..10) })
  expect list.rows.size == 3 and mistakes(list) == 0
}

test "the minimum is reached even if it needs a category whose records are all held out" {
  lines = List.filled_by(40, vendor => "{vendor},{vendor < 10}\n")
  examples = read_csv("vendor,y\n" + lines.join("").repeat(2), "y", [])
  expect summary(learn(examples, Options { min_coverage: 20, seed: each(0..10) }))[0]
    == "if vendor is one of (0, 1, 2, 3, 4, 5, 6, 7, 8, 9) then true (20, 0)"
}

test "with at most one name, the lists have no group, and still make few mistakes" {
  options = Options { max_group_size: each(0, 1) }
  expect summary(learn(twelve_kinds(), options)) == [
    "if kind is k11 then deny (50, 0)",
    "if kind is k07 then deny (50, 0)",
    "if kind is not k02 and kind is not k03 and kind is not k05 then approve (350, 0)",
    "otherwise deny (150, 0)",
  ]

  list = learn(draw_claims(1000, branches: 200, noise: 0.03, seed: 0), options)
  expect not "{list}".contains(" one of ") and mistakes(list) <= 83
}
