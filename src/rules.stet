// A rule, and its wording.
//
//     rule      = "if" condition { "and" condition } "then" name | "otherwise" name
//     condition = name comparison number | name "is" [ "not" ] ( "missing" | "one" "of" group | name )
//     group     = "(" name { "," name } ")"
//     name      = a word | a JSON string
//
// A comma or a parenthesis ends a word only in a group. Elsewhere it's part of the name.
import json
import scan { ParseError, Scanner }
import ./conditions { Comparison, Condition, Group, Test, Threshold, all_hold }
import ./meaning { are_true_of, can_test }
import ./quoting { quoted }
import ./records { Record }

const keywords: List<Text> = ["if", "and", "then", "otherwise", "is", "not", "missing"]

type Place = in_group | elsewhere

// Only `new` and `parse` make one, so its wording always says what it does.
pub type Rule {
  pub readonly conditions: List<Condition>,
  pub readonly label: Text,
  pub readonly wording: Text,
}

pub Rule is Equal

pub Rule is Shown {
  fn text(self) -> Text { @wording }
}

// A rule is saved as its wording.
pub Rule is FromText {
  misfit = "must be a rule, such as `if age < 18 then deny`"

  fn read(text: Str) -> Rule? {
    some(Rule.parse(text)) catch _ { none }
  }
}

pub fn Rule.matches(self, record: Record) -> Bool {
  claim if can_test(@conditions, record) { result == are_true_of(@conditions, record) }

  all_hold(@conditions, record)
}

// Makes a rule, and words it so that `parse` reads it back.
pub fn Rule.new(take conditions: List<Condition>, take label: Text) -> Rule {
  claim identical(result.conditions, old conditions) and result.label == old label

  wording = if conditions.is_empty() {
    "otherwise {name_text(label)}"
  } else {
    "if {conditions.map(condition_text).join(" and ")} then {name_text(label)}"
  }

  Rule { conditions, label, wording }
}

fn condition_text(condition: Condition) -> Text {
  field = name_text(condition.field)
  match condition.test {
    :compare(comparison, threshold) => "{field} {comparison.symbol} {threshold}"
    :is_category(name) => "{field} is {name_text(name)}"
    :is_not_category(name) => "{field} is not {name_text(name)}"
    :is_one_of(group) => "{field} is one of {group_text(group)}"
    :is_not_one_of(group) => "{field} is not one of {group_text(group)}"
    :is_missing => "{field} is missing"
    :is_not_missing => "{field} is not missing"
  }
}

fn group_text(group: Group) -> Text {
  "({group.map(name => name_text(name, :in_group)).join(", ")})"
}

fn name_text(name: Str, place: Place = :elsewhere) -> Text {
  is_word = not name.is_empty() and name.char_list().all(c => is_word_char(c, place))
  if is_word and not keywords.has(name) { name } else { quoted(name) }
}

fn is_word_char(c: Char, place: Place) -> Bool {
  if c is ',' | '(' | ')' { return place is :elsewhere }
  not (c.is_space() or c.is_unsafe_to_print() or is_comparison_char(c) or c == '"')
}

fn is_comparison_char(c: Char) -> Bool { c is '<' | '>' | '=' | '!' }

// Reads a handwritten rule, such as `if amount > 5000 and region is not "New York" then review`.
// The rule keeps the text exactly as it was written.
pub fn Rule.parse(wording: Str) -> Rule fails ParseError {
  claim if succeeds { result.wording == wording }

  var scanner = scan.new(wording), conditions = List<Condition>()
  if not eat_keyword(edit scanner, "otherwise") {
    if not eat_keyword(edit scanner, "if") { fail scanner.error("expected `if` or `otherwise`") }
    conditions.push(parse_condition(edit scanner))
    while eat_keyword(edit scanner, "and") { conditions.push(parse_condition(edit scanner)) }
    if not eat_keyword(edit scanner, "then") { fail scanner.error("expected `and` or `then`") }
  }

  label = parse_name(edit scanner, "a label")
  scanner.expect_end()
  Rule { conditions, label, wording }
}

fn parse_condition(edit scanner: Scanner) -> Condition {
  field = parse_name(edit scanner, "a field")
  Condition { field, test: parse_test(edit scanner) }
}

fn parse_test(edit scanner: Scanner) -> Test {
  if not eat_keyword(edit scanner, "is") { return parse_comparison(edit scanner) }
  is_negated = eat_keyword(edit scanner, "not")
  if eat_keyword(edit scanner, "missing") {
    return if is_negated { :is_not_missing } else { :is_missing }
  }

  if eat_one_of(edit scanner) {
    group = parse_group(edit scanner)
    return if is_negated { :is_not_one_of(group) } else { :is_one_of(group) }
  }

  name = parse_name(edit scanner, "a category")
  if is_negated { :is_not_category(name) } else { :is_category(name) }
}

// Without `of` after it, `one` is a category. The group's parenthesis may touch the `of`.
fn eat_one_of(edit scanner: Scanner) -> Bool {
  var ahead = copy scanner
  is_group = eat_keyword(edit ahead, "one") and eat_keyword(edit ahead, "of", :in_group)
  if is_group { scanner = ahead }
  is_group
}

fn parse_group(edit scanner: Scanner) -> Group {
  if not eat_mark(edit scanner, "(") { fail scanner.error("expected `(`") }
  var names = [parse_member(edit scanner)].list()
  while eat_mark(edit scanner, ",") { names.push(parse_member(edit scanner)) }
  if not eat_mark(edit scanner, ")") { fail scanner.error("expected `,` or `)`") }
  Group(names)
}

fn parse_member(edit scanner: Scanner) -> Text {
  start = skip_spaces(edit scanner)
  if eat_keyword(edit scanner, "missing", :in_group) {
    fail scanner.error_at(start, "a group can't hold `missing` (quote it, if it's a category)")
  }

  parse_name(edit scanner, "a category", :in_group)
}

fn parse_comparison(edit scanner: Scanner) -> Test {
  symbol_start = skip_spaces(edit scanner)
  symbol = scanner.eat_chars_while(is_comparison_char)
  comparison = Comparison.all.first_where(known => known.symbol == symbol)
    else fail scanner.error_at(symbol_start, "expected `is`, or a comparison such as `<=`")

  number_start = skip_spaces(edit scanner)
  number = scanner.eat_chars_while(c => is_word_char(c, :elsewhere)).to_float()
    else fail scanner.error_at(number_start, "expected a number (a category is tested with `is`)")
  :compare(comparison, Threshold(number))
}

fn parse_name(edit scanner: Scanner, description: Str, place: Place = :elsewhere) -> Text {
  start = skip_spaces(edit scanner)
  if not scanner.eat("\"") {
    word = scanner.eat_chars_while(c => is_word_char(c, place))
    if word.is_empty() { fail scanner.error("expected {description}") }
    return word
  }

  while scanner.next() is some(c) and c != '"' {
    if c == '\\' { _ = scanner.next() }
  }

  json.try_decode<Text>(scanner.text_since(start))
    else fail scanner.error_at(start, "a quoted name has no closing quote, or a bad escape")
}

fn eat_keyword(edit scanner: Scanner, keyword: Str, place: Place = :elsewhere) -> Bool {
  _ = skip_spaces(edit scanner)
  var ahead = copy scanner
  ahead.eat_chars_while(c => is_word_char(c, place)) == keyword and scanner.eat(keyword)
}

fn eat_mark(edit scanner: Scanner, mark: Str) -> Bool {
  _ = skip_spaces(edit scanner)
  scanner.eat(mark)
}

// Returns where the next token starts.
fn skip_spaces(edit scanner: Scanner) -> Size {
  _ = scanner.eat_chars_while(c => c.is_space())
  scanner.offset()
}
