// Clean histories that have more reasons for a decision than one rule has room for.
import rulelist { Example, Options, learn, read_csv }
import ./samples { mistakes, wordings }

test "five kinds that are always denied get five rules" {
  lines = List.filled_by(12, kind => "{kind},{if kind < 5 { "deny" } else { "approve" }}\n")
  list = learn(read_csv("kind,y\n" + lines.join("").repeat(50), "y", []))
  expect wordings(list).sorted()
    == List.filled_by(5, kind => "if kind is {kind} then deny") + ["otherwise approve"]
}
