import ../fixtures { learned_rows }
import ./placements { Placement }

// The usual amounts are 0 and 100, and a blocked record has 27. The step is 10.
fn tiers_of(wordings: [Str]) -> Tiers? {
  examples = [(0.0, "no"), (100.0, "no"), (27.0, "yes")].map(((amount, blocked)) => Example {
    record: Map.of_pairs([("amount", :number(amount)), ("blocked", :category(blocked))]),
    label: "any",
  })

  rows = learned_rows(wordings)
  Tiers.of(rows, Map.of_pairs([("amount", 10.0)]), examples, [0, 1, 2])
}

// The blocked record reaches the rule that pays, and only its amount keeps it out.
fn beside_blocked(paid: Str, denied: Str) -> Tiers? {
  tiers_of([
    "if amount {denied} and blocked is no then deny",
    "if amount {paid} then pay",
    "otherwise stop",
  ])
}

test "thresholds that only usual records reach make one edge, however far apart they are" {
  tiers = tiers_of([
    "if blocked is yes then stop",
    "if amount > 90 then deny",
    "if amount <= 20 then pay",
    "otherwise ask",
  ])
  expect tiers is some(found) and Placement.rounded(found).cuts.items.size == 3
}

test "one that others reach leads its edge, if the rest are within a step" {
  tiers = beside_blocked(paid: "<= 20", denied: "> 30") else panic("they're a step apart")
  expect Placement.rounded(tiers).cuts[EdgeId(1)] == Cut { number: 20.0, is_after: true }
  expect beside_blocked(paid: "<= 20", denied: "> 31") is none
}

test "one that decides another record's label joins only those that it meets" {
  expect beside_blocked(paid: "<= 30", denied: "> 30") is not none
  expect beside_blocked(paid: "<= 30", denied: each("> 31", ">= 30")) is none
}

test "an edge takes a farther multiple to keep another record on its side" {
  tiers = beside_blocked(paid: "<= 26", denied: "> 30") else panic("they're within a step")
  expect Placement.rounded(tiers).cuts[EdgeId(1)] == Cut { number: 20.0, is_after: true }
}
