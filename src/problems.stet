// Why a record, or a request to learn, is refused.
import ./quoting { quoted }

pub table Flaw   | description: Str {
  absent         | "isn't in the record (if it has no value, give it as :missing)"
  not_a_number   | "should be a number"
  not_a_category | "should be a category"
  not_finite     | "is NaN or infinite (if it has no value, give it as :missing)"
}

pub data BadField { field: Text, flaw: Flaw }

pub BadField is Shown {
  fn text(self) -> Text { "the field {quoted(@field)} {@flaw.description}" }
}

// The index is the example's position in the list that was given, from 0.
pub data BadExample { index: Int, field: Text, flaw: Flaw }

pub BadExample is Shown {
  fn text(self) -> Text {
    "in example {@index}, {BadField { field: @field, flaw: @flaw }}"
  }
}

pub data NoExamples {}

pub NoExamples is Shown {
  fn text(self) -> Text { "there are no examples to learn from" }
}

// If a misspelled name were ignored, the field that was meant could be used.
pub data UnknownForbiddenField { field: Text }

pub UnknownForbiddenField is Shown {
  fn text(self) -> Text {
    "the field {quoted(@field)} is forbidden, but no example has it"
  }
}

// Such a rule can't both keep its wording and leave the field out.
pub data ForbiddenInFixedRule { field: Text, wording: Text }

pub ForbiddenInFixedRule is Shown {
  fn text(self) -> Text {
    "the fixed rule `{@wording}` tests the forbidden field {quoted(@field)}"
  }
}

// If a misspelled name were ignored, the field that was meant wouldn't be rounded.
pub data UnknownStepField { field: Text }

pub UnknownStepField is Shown {
  fn text(self) -> Text {
    "the field {quoted(@field)} has a step, but no example has it"
  }
}

pub data StepForCategories { field: Text }

pub StepForCategories is Shown {
  fn text(self) -> Text {
    "the field {quoted(@field)} has a step, but it holds categories"
  }
}
