// Sees a list as tiers of one number, which can be moved without changing their order.
//
// All the thresholds that lie between the same two usual amounts make one edge, and they move
// together. An edge pushes along any that it meets, so a tier can close, but no hole can open.
import ./conditions { Comparison, Condition, Threshold, all_hold }
import ./records { Example, Record }
import ./rounding { round_thresholds }
import ./rules { Rule }
import ./steps { Step, multiple_opposite }
import ./thresholds { side_of }

// A place just before or just after a number. It's infinite at the ends of the line.
pub data Cut { number: F64, is_after: Bool = false }

// The lowest amount that's above the cut.
fn Cut.start(self) -> F64 {
  if @is_after { @number.nextafter(F64.infinity()) } else { @number }
}

fn cut_of(condition: Condition, field: Str) -> Cut? {
  if condition.field != field { return none }
  :compare(comparison, number) = condition.test else return none
  Cut { number, is_after: comparison is :at_most | :above }
}

fn cuts_in(rule: Rule, field: Str) -> List<Cut> {
  rule.conditions.filter_map(condition => cut_of(condition, field))
}

// `rules` are the learned ones and the fallback, before rounding. They're read as they'd decide the
// usual examples. `sample` is one of those, and `points` has each one's amount and label, in rising
// order. The first and last edges are the ends of the line. Tier n lies between edges n and n + 1,
// and `owners` has the position of its rule. `affects_others` is whether the rules with thresholds
// change the label of any example that isn't usual.
pub type Tiers {
  field: Text,
  step: Step,
  rules: List<Rule>,
  sample: Record,
  points: List<Point>,
  has_missing: Bool,
  pub readonly affects_others: Bool,
  edges: List<Edge> = [],
  owners: List<Int> = [],
}

data Point { index: Int, amount: F64, label: Text }

// `gap` is how many points are below the edge. `learned` is the threshold that the rest follow, and
// `rounded` is where that would go alone.
data Edge { gap: Int, learned: Cut, rounded: Cut, has_bystanders: Bool = false }

// A threshold's `bystanders` are the examples that aren't usual, but that reach its rule and pass
// the conditions on other fields. So moving it may change their labels too.
data Limit { condition: Condition, cut: Cut, bystanders: List<Int> }

// Returns none unless the rules have thresholds on just one field with a step, and the usual ones
// of the `left` examples lie on both sides of each, and are decided by each of those rules. The
// thresholds that no usual example separates also have to be safe to join.
pub fn Tiers.of(rules: [Rule], steps: Map<Text, Step>, examples: [Example], left: [Int]) -> Tiers? {
  require rules.all(
    rule => rule.conditions.all(condition => condition.test is not :compare(:equal | :unequal, _))
  )

  [field] = steps.keys().filter(field => rules.any(rule => has_cut(rule, field))) else return none
  present = left.filter(index => amount_in(examples[index].record, field) is not none)
  usual = usual_examples(rules, field, examples, present)
  var is_usual = List.filled(examples.size, false)
  for index in usual { is_usual[index] = true }
  others = present.filter(index => not is_usual[index])
  points = usual
    .filter_map(index => Point {
      index,
      amount: try amount_in(examples[index].record, field),
      label: examples[index].label,
    })
    .sorted_by(point => point.amount)
  var tiers = Tiers {
    field,
    step: steps[field],
    rules,
    sample: examples[try usual.first()].record,
    points,
    has_missing: present.size < left.size,
    affects_others: others.any(index => depends_on_cuts(examples[index].record, rules, field)),
  }

  tiers.edges = try tiers.find_edges(examples, others)
  tiers.owners = tiers.edges[1..].map(edge => tiers.deciding(rules, points[edge.gap - 1].amount))
  for at, rule in rules {
    if has_cut(rule, field) and not tiers.owners.has(at) { return none }
  }

  tiers
}

fn has_cut(rule: Rule, field: Str) -> Bool {
  rule.conditions.any(condition => cut_of(condition, field) is not none)
}

fn guards_of(rule: Rule, field: Str) -> List<Condition> {
  rule.conditions.filter(condition => condition.field != field)
}

fn amount_in(record: Record, field: Str) -> F64? {
  if record[field] is :number(amount) { amount } else { none }
}

// Returns the examples that pass the other conditions of every rule with a threshold, and that get
// farthest past the rules with none.
fn usual_examples(rules: [Rule], field: Str, examples: [Example], indexes: [Int]) -> List<Int> {
  guards = rules.filter(rule => has_cut(rule, field)).flat_map(rule => guards_of(rule, field))
  others = rules.filter(rule => not has_cut(rule, field))
  by_depth = indexes
    .filter(index => all_hold(guards, examples[index].record))
    .group_by(index => first_match(others, examples[index].record))
  if by_depth.keys().max() is some(deepest) { by_depth[deepest] } else { [] }
}

fn first_match(rules: [Rule], record: Record) -> Int {
  rules.find_where(rule => rule.matches(record)) else panic("the last rule always matches")
}

// Whether the record would get another label without the rules that have thresholds.
fn depends_on_cuts(record: Record, rules: [Rule], field: Str) -> Bool {
  without = rules.first_where(rule => not has_cut(rule, field) and rule.matches(record))
    else panic("the last rule always matches")
  rules[first_match(rules, record)].label != without.label
}

fn Tiers.find_edges(self, examples: [Example], others: [Int]) -> List<Edge>? {
  (bottom, top) = (Cut { number: -F64.infinity() }, Cut { number: F64.infinity() })
  var edges = [
    Edge { gap: 0, learned: bottom, rounded: bottom },
    Edge { gap: @points.size, learned: top, rounded: top },
  ].list()

  // A threshold with bystanders is the least free to move, so it's the one to follow.
  for limit in @limits(examples, others).sorted_by(limit => limit.bystanders.is_empty()) {
    gap = @gap_at(limit.cut)
    if gap == 0 or gap == @points.size { return none }
    if edges.first_where(edge => edge.gap == gap) is some(edge) {
      if not @may_join(limit.cut, edge) { return none }
    } else {
      edges.push(Edge {
        gap,
        learned: limit.cut,
        rounded: @round_edge(limit, examples),
        has_bystanders: not limit.bystanders.is_empty(),
      })
    }
  }

  edges.sorted_by(edge => edge.gap)
}

// Returns every threshold, in the list's order.
fn Tiers.limits(self, examples: [Example], others: [Int]) -> List<Limit> {
  var limits = List<Limit>(), reaching = copy others
  for row, rule in @rules {
    guards = guards_of(rule, @field)
    for condition in rule.conditions {
      cut = cut_of(condition, @field) else continue
      bystanders = reaching.filter(index => all_hold(guards, examples[index].record))
      limits.push(Limit { condition, cut, bystanders })
    }

    if not @rules[row + 1..].any(later => has_cut(later, @field)) { break }
    reaching.retain(index => not rule.matches(examples[index].record))
  }

  limits
}

// Two thresholds that no usual example separates may still be separate limits for their bystanders.
// So those only join across a step at most, and if no other example's label depends on its amount.
fn Tiers.may_join(self, cut: Cut, edge: Edge) -> Bool {
  if cut == edge.learned or not edge.has_bystanders { return true }
  (cut.number - edge.learned.number).abs() <= @step and not @affects_others
}

// Of the multiples that divide the usual examples as before, one that spares the bystanders wins.
// Only the two usual examples beside the threshold matter, and the bystanders between them.
fn Tiers.round_edge(self, limit: Limit, examples: [Example]) -> Cut {
  gap = @gap_at(limit.cut)
  (below, above) = (@points[gap - 1], @points[gap])
  beside = [below.index, above.index].list()
  between = limit.bystanders.filter(index => {
    amount_in(examples[index].record, @field) is some(amount)
      and below.amount < amount < above.amount
  })

  for_all = @round_alone(limit, examples, beside + between)
  if @gap_at(for_all) == gap { for_all } else { @round_alone(limit, examples, beside) }
}

// Rounds the threshold as if it were a whole rule, and these examples reached it.
fn Tiers.round_alone(self, limit: Limit, examples: [Example], indexes: [Int]) -> Cut {
  steps = Map.of_pairs([(@field, @step)])
  alone =
    round_thresholds([limit.condition], steps, examples, indexes) else panic("it passes an example")
  cut_of(alone[0], @field) else panic("it's still a threshold")
}

fn Tiers.gap_at(self, cut: Cut) -> Int {
  @points.partition_point(point => point.amount < cut.start())
}

fn Tiers.edge_at(self, learned: Cut) -> Int {
  gap = @gap_at(learned)
  @edges.find_where(edge => edge.gap == gap) else panic("each threshold has an edge")
}

// Returns the position of the rule that decides this amount. A rule with a threshold counts
// whatever its other conditions are, since rounding may take the sample's name out of its group.
fn Tiers.deciding(self, rules: [Rule], amount: F64) -> Int {
  rules.find_where(rule => rule.conditions.all(condition => {
    if condition.field == @field {
      condition.test.accepts(:number(amount))
    } else {
      has_cut(rule, @field) or condition.holds(@sample)
    }
  })) else panic("the last rule always matches")
}

fn Tiers.label_of(self, tier: Int) -> Str { @rules[@owners[tier]].label }

// Neighbors with the same label count as one.
pub fn Tiers.count(self) -> Int { @owners.chunks_by(owner => @rules[owner].label).size }

// Returns how many tiers these rules give, or none if they're out of order. A label only counts as
// a tier's within a step of that tier, since a hole may have the label of one that's far away.
pub fn Tiers.count_kept_by(self, rules: [Rule]) -> Int? {
  starts =
    [-F64.infinity()].list() + rules.flat_map(rule => cuts_in(rule, @field)).map(cut => cut.start())
  var stretches = starts.sorted().map(start => (start, rules[@deciding(rules, start)].label))
  stretches.dedup_by(stretch => stretch.1)

  var tier = 0
  for at, (start, label) in stretches {
    end = stretches.get(at + 1)?.0 else F64.infinity()
    while @label_of(tier) != label
        or end < @edges[tier].learned.number - @step
        or start > @edges[tier + 1].learned.number + @step {
      tier += 1
      if tier == @owners.size { return none }
    }
  }

  stretches.size
}

// Returns a cut for each edge. Where two would cross, the one in the earlier rule pushes the other.
pub fn Tiers.rounded_cuts(self) -> List<Cut> {
  var cuts = @edges.map(edge => edge.learned)
  for learned in reverse @rules.flat_map(rule => cuts_in(rule, @field)) {
    edge = @edge_at(learned)
    cuts = moved(cuts, edge, @edges[edge].rounded)
  }

  cuts
}

fn moved(cuts: [Cut], edge: Int, to: Cut) -> List<Cut> {
  List.filled_by(cuts.size, at => {
    is_met = if at < edge { cuts[at].start() > to.start() } else { cuts[at].start() < to.start() }
    if at == edge or is_met { to } else { cuts[at] }
  })
}

fn is_open(tier: Int, cuts: [Cut]) -> Bool { cuts[tier].start() < cuts[tier + 1].start() }

// Whether the rule at this position had tiers, and they have all closed.
pub fn Tiers.is_shut_out(self, row: Int, cuts: [Cut]) -> Bool {
  @owners.has(row) and not @open_tiers(cuts).any(tier => @owners[tier] == row)
}

fn Tiers.open_tiers(self, cuts: [Cut]) -> List<Int> {
  List.filled_by(@owners.size, tier => tier).filter(tier => is_open(tier, cuts))
}

// Returns an open tier of a rule down to this position, to which `rules` give another label.
pub fn Tiers.lost_tier(self, last_row: Int, cuts: [Cut], rules: [Rule]) -> Int? {
  @open_tiers(cuts).first_where(tier => {
    @owners[tier] <= last_row
      and rules[@deciding(rules, cuts[tier].start())].label != @label_of(tier)
  })
}

// Moves each edge of a rule's tiers in turn to its other multiple. The rule's own thresholds come
// first, in its order. Ways in which it's plainly outvoted are left out, as they're slow to try.
pub fn Tiers.other_ways(self, row: Int, cuts: [Cut]) -> List<List<Cut>> {
  var tried = cuts_in(@rules[row], @field).map(learned => @edge_at(learned))
  for tier, owner in @owners {
    if owner == row {
      tried.push_unique(tier)
      tried.push_unique(tier + 1)
    }
  }

  tried.filter_map(edge => {
    Edge { learned, rounded, .. } = @edges[edge]
    other = try multiple_opposite(
      try Threshold.of(rounded.number),
      try Threshold.of(learned.number),
      @step,
    )
    way = moved(cuts, edge, Cut { ..learned, number: other })
    if @wins_its_tiers(row, way) { way } else { none }
  })
}

fn Tiers.wins_its_tiers(self, row: Int, cuts: [Cut]) -> Bool {
  var votes = Map<Text, Int>()
  for tier, owner in @owners {
    if owner != row { continue }
    for point in @points[@gap_at(cuts[tier])..@gap_at(cuts[tier + 1])] {
      votes.increment(point.label)
    }
  }

  votes.get(@rules[row].label) is some(own) and votes.all((_, count) => count <= own)
}

// Gives a tier's amounts to the open tier above it, or to the one below. A tier that's alone can't
// close.
pub fn ways_to_close(tier: Int, cuts: [Cut]) -> List<List<Cut>> {
  (low, high) = (cuts[tier], cuts[tier + 1])
  [(high, low), (low, high)]
    .filter(((from, _)) => from.start().is_finite())
    .map(((from, to)) => cuts.map(cut => if cut.start() == from.start() { to } else { cut }))
}

// Returns one of the rules, with its thresholds at their edges' cuts, or none if it has thresholds
// and is shut out. A threshold goes if it's at an end of the line.
pub fn Tiers.move_thresholds(self, row: Int, rule: Rule, cuts: [Cut]) -> Rule? {
  claim if result is some(moved_rule) {
    moved_rule.conditions.size <= rule.conditions.size and every kept in moved_rule.conditions {
      any original in rule.conditions { asks_no_more(kept, original) }
    }
  }

  if not has_cut(rule, @field) { return rule }
  if @is_shut_out(row, cuts) { return none }
  var conditions = rule.conditions.map(condition => @move_threshold(condition, cuts))

  // `is not missing` only stays where nothing else keeps out the examples with no amount.
  for at in reverse 0..conditions.size {
    is_needed = @has_missing and conditions.count(other => other.field == @field) == 1
    if conditions[at] == Condition { field: @field, test: :is_not_missing } and not is_needed {
      _ = conditions.remove(at)
    }
  }

  Rule.new(conditions, rule.label)
}

fn Tiers.move_threshold(self, condition: Condition, cuts: [Cut]) -> Condition {
  claim asks_no_more(result, condition)

  learned = cut_of(condition, @field) else return condition
  cut = cuts[@edge_at(learned)]
  threshold = Threshold.of(cut.number) else return Condition { ..condition, test: :is_not_missing }
  comparison: Comparison = if side_of(condition.test) == :lower {
    if cut.is_after { :at_most } else { :below }
  } else {
    if cut.is_after { :above } else { :at_least }
  }

  Condition { ..condition, test: :compare(comparison, threshold) }
}

// Whether any record that can be asked the original condition can be asked this one.
pub spec fn asks_no_more(condition: Condition, original: Condition) -> Bool {
  condition.field == original.field
    and (identical(condition.test, original.test)
      or (original.test is :compare(_, _) and condition.test is :compare(_, _) | :is_not_missing))
}
