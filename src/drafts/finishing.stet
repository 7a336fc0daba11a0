// Makes a draft into a list that keeps the promises.
import ../deciding { left_by }
import ../harms { has_no_harmful_rule, is_harmful }
import ../lists {
  Row, RuleList, can_run, close, coverage_of, gives_commonest_label, later_rows_change_nothing,
}
import ../meaning { has_flaw_at }
import ../options { Options }
import ../problems { BadExample }
import ../promises {
  can_test_all, has_good_groups, is_best_fallback, keeps_promises, learns_in_steps,
}
import ../records { Example, commonest_label }
import ../rules { Rule }
import ./drafts { is_allowed, is_sound_draft }
import ./lemmas { groups_stay_good, same_rules_do_the_same_harm, same_rules_leave_the_same }
import ./trimming { trim }

// Drops the needless rules, and adds the fallback and the counts.
pub fn finish(rows: [Row], examples: [Example], options: Options) -> RuleList {
  proved require is_sound_draft(rows, examples, options)
  proved require rows.size <= options.fixed.size + options.max_rules
  claim succeeds == every rule in options.fixed { can_test_all(rule.conditions, examples) }
  claim if fails BadExample { index, field, flaw } { has_flaw_at(examples, index, field, flaw) }
  claim if succeeds {
    every example in examples { can_run(result.rows, example.record) }
  }

  claim if succeeds { keeps_promises(result.rows, examples, options) }
  claim if succeeds { has_no_harmful_rule(result.rows, examples) }
  claim if succeeds and learns_in_steps(rows, options) { learns_in_steps(result.rows, options) }

  fallback = fallback_for(rows, examples)
  needed = trim(rows, fallback, examples, options)
  list = close(copy needed, fallback).recount(examples)

  prove every at in 0..needed.size {
    list.rows[at].covered == coverage_of(needed, at, examples)
      and gives_commonest_label(list.rows, at, examples)
        == gives_commonest_label(needed, at, examples)
  } by {
    later_rows_change_nothing(list.rows, needed, at, examples)
  }

  prove every at in options.fixed.size..needed.size {
    has_good_groups(list.rows[at].rule, list.rows[..at], examples, options.max_group_size)
  } by {
    groups_stay_good(needed[at].rule, needed[..at], list.rows[..at], examples, options)
  }

  prove every at in options.fixed.size..needed.size {
    not is_harmful(list.rows[..needed.size], at, fallback, examples)
  } by {
    same_rules_do_the_same_harm(list.rows[..needed.size], needed, at, fallback, examples)
  }

  proof same_rules_leave_the_same(list.rows[..needed.size], needed, examples)
  list
}

pub fn fallback_for(rows: [Row], examples: [Example]) -> Text {
  claim is_best_fallback(result, rows, examples)

  commonest_label(examples, left_by(rows, examples))
    else commonest_label(examples, left_by([], examples))
    else panic("`learn` refuses to start without examples")
}

// What holds of a list that could be returned, if it had no thresholds to round.
pub spec fn is_finished(rows: [Row], examples: [Example], options: Options) -> Bool {
  keeps_promises(rows, examples, options)
    and has_no_harmful_rule(rows, examples)
    and every example in examples { can_run(rows, example.record) }
}

pub spec fn is_rounded(rows: [Row], examples: [Example], options: Options) -> Bool {
  is_finished(rows, examples, options) and learns_in_steps(rows, options)
}

// Returns the rules between the fixed ones and the fallback.
pub fn learned_rules(finished: [Row], examples: [Example], options: Options) -> List<Rule> {
  proved require is_finished(finished, examples, options)
  claim result.size == finished.size - options.fixed.size - 1
  claim every rule in result { is_allowed(rule, examples, options) }

  finished[options.fixed.size..finished.size - 1].map(row => row.rule)
}

pub fn learned_and_fallback(rows: [Row], options: Options) -> [Row] { rows[options.fixed.size..] }
