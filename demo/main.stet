// Learns how a team has been deciding expense claims, and then decides a new one. The claims in
// expenses.csv are made up.
import rulelist { Options, Record, Rule }

const history: Str = embed "expenses.csv"

fn main() {
  examples = rulelist.read_csv(history, label: "decision", numeric: ["amount", "days_late"])
  list = rulelist.learn(examples, Options {
    fixed: [Rule.parse("if amount > 1000.00 then review")],
    forbidden: ["employee"],
    max_rules: 5,
    max_conditions: 3,
    min_coverage: 10,
  })

  Console.print("{list}")

  dinner: Record = Map.of_pairs([
    ("kind", :category("meal")),
    ("amount", :number(95.0)),
    ("receipt", :category("yes")),
    ("days_late", :number(3.0)),
  ])

  decision = list.decide(dinner)
  Console.print("The dinner gets `{decision.label}`, by: {list.rows[decision.row].rule}")
}
