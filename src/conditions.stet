// The tests that a rule can make of a record's fields.
import ./problems { Flaw }
import ./records { Example, Record, Value }

pub type Threshold = F64 where it.is_finite()

pub table Comparison | symbol: Str {
  below              | "<"
  at_most            | "<="
  equal              | "="
  unequal            | "!="
  at_least           | ">="
  above              | ">"
}

// The names of some categories, in any order. A name may be repeated.
pub type Group = List<Text> where not it.is_empty()

pub type Test =
  | compare(Comparison, Threshold)
  | is_category(Text)
  | is_not_category(Text)
  | is_one_of(Group)
  | is_not_one_of(Group)
  | is_missing
  | is_not_missing

pub data Condition { field: Text, test: Test }

fn Comparison.holds(self, number: F64, threshold: F64) -> Bool {
  match self {
    :below => number < threshold
    :at_most => number <= threshold
    :equal => number == threshold
    :unequal => number != threshold
    :at_least => number >= threshold
    :above => number > threshold
  }
}

// A missing value passes only `is_missing`. Nobody knows that it isn't some category.
pub fn Test.accepts(self, value: Value) -> Bool {
  match self {
    :compare(comparison, threshold) => value is :number(n) and comparison.holds(n, threshold)
    :is_category(wanted) => value is :category(name) and name == wanted
    :is_not_category(unwanted) => value is :category(name) and name != unwanted
    :is_one_of(wanted) => value is :category(name) and wanted.has(name)
    :is_not_one_of(unwanted) => value is :category(name) and not unwanted.has(name)
    :is_missing => value is :missing
    :is_not_missing => value is not :missing
  }
}

pub fn names_categories(test: Test) -> Bool {
  test is :is_category(_) | :is_not_category(_) | :is_one_of(_) | :is_not_one_of(_)
}

pub fn Condition.holds(self, record: Record) -> Bool {
  record.get(@field) is some(value) and @test.accepts(value)
}

pub fn all_hold(conditions: [Condition], record: Record) -> Bool {
  conditions.all(condition => condition.holds(record))
}

// Returns those of the positions whose examples pass all the conditions.
pub fn passing_all(conditions: [Condition], examples: [Example], indexes: [Int]) -> List<Int> {
  indexes.filter(index => all_hold(conditions, examples[index].record))
}

// Says why the condition can't be asked of this record, if it can't. It would just be false there,
// and the record would quietly get some later rule's label.
pub fn Condition.flaw_in(self, record: Record) -> Flaw? {
  value = record.get(@field) else return :absent
  match value {
    :number(n) if not n.is_finite() => :not_finite
    :number(_) if names_categories(@test) => :not_a_category
    :category(_) if @test is :compare(_, _) => :not_a_number
    else => none
  }
}
