// Treats the four tests that name categories alike, as the learner adds names and drops them.
import ../conditions { Group, Test, names_categories }
import ../information { Tally }

// Whether a test passes the categories that it names, or all the others.
pub type Form = including | excluding

// How many of a category's cases speak for naming it.
pub fn Form.backers(self, tally: Tally) -> Int {
  if self is :including { tally.positives } else { tally.negatives }
}

pub data Choice { form: Form, names: List<Text> }

pub fn choice_of(test: Test) -> Choice? {
  match test {
    :is_category(name) => Choice { form: :including, names: [name] }
    :is_not_category(name) => Choice { form: :excluding, names: [name] }
    :is_one_of(names) => Choice { form: :including, names }
    :is_not_one_of(names) => Choice { form: :excluding, names }
    :compare(_, _) | :is_missing | :is_not_missing => none
  }
}

// A single name isn't written as a group.
pub fn Choice.to_test(self) -> Test {
  require not @names.is_empty()
  claim names_categories(result)

  match @form {
    :including if @names.size == 1 => :is_category(@names[0])
    :excluding if @names.size == 1 => :is_not_category(@names[0])
    :including => :is_one_of(Group(@names.sorted()))
    :excluding => :is_not_one_of(Group(@names.sorted()))
  }
}

// Says both choices in one. `next` has to name only categories that this one passes.
pub fn Choice.narrowed_by(self, next: Choice) -> Choice {
  match (@form, next.form) {
    (_, :including) => next
    (:excluding, :excluding) => Choice { form: :excluding, names: @names + next.names }
    (:including, :excluding) => {
      Choice { form: :including, names: @names.filter(name => not next.names.has(name)) }
    }
  }
}

// The most names that a new test of each form may have.
pub data Room { to_include: Size = 1, to_exclude: Size = 1 }
