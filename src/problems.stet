// Why a record, or a request to learn, is refused.

pub table Flaw   | description: Str {
  absent         | "isn't in the record (if it has no value, give it as :missing)"
  not_a_number   | "should be a number"
  not_a_category | "should be a category"
  not_finite     | "is NaN or infinite (if it has no value, give it as :missing)"
}

pub data BadField { field: Text, flaw: Flaw }

pub BadField is Shown {
  fn text(self) -> Text { "the field \"{@field}\" {@flaw.description}" }
}

// The index is the example's position in the list that was given, from 0.
pub data BadExample { index: Int, field: Text, flaw: Flaw }

pub BadExample is Shown {
  fn text(self) -> Text {
    "in example {@index}, {BadField { field: @field, flaw: @flaw }}"
  }
}
