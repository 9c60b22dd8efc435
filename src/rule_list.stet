// Turns the lines of an exclusion list into rules, or rejects them.
import ./exclusions { Condition, Rule, is_excluded, is_matched }
import ./lists { is_rising }
import ./matrix { Axis, Job, is_job, is_unambiguous }
import ./syntax { Term, has_mark, terms_of }

// An unknown value holds the axis that lacks it.
pub type Fault = malformed | unknown_axis(Text) | unknown_value(Axis, Text)

pub data Problem { place: Size, fault: Fault }

// Has the first fault of each bad line.
pub data Rejected { problems: List<Problem> }

spec fn is_known(axes: [Axis], term: Term) -> Bool {
  any axis in axes {
    axis.name == term.axis and term.value is some(value) and axis.values.has(value)
  }
}

pub spec fn is_valid(axes: [Axis], line: Str) -> Bool {
  every term in terms_of(line) { is_known(axes, term) }
}

// These three say what a line means by its words alone, without the rule that it's turned into.
spec fn has_term(axes: [Axis], job: [Int], term: Term) -> Bool {
  any at, axis in axes {
    axis.name == term.axis
      and job.get(at) is some(chosen)
      and axis.values.get(chosen) is some(value)
      and term.value == value
  }
}

pub spec fn line_matches(axes: [Axis], line: Str, job: [Int]) -> Bool {
  terms_of(line).size > 0 and every term in terms_of(line) { has_term(axes, job, term) }
}

pub spec fn lines_remove(axes: [Axis], lines: [Text], job: [Int]) -> Bool {
  any line in lines { line_matches(axes, line, job) }
}

spec fn stands_for(condition: Condition, axes: [Axis], term: Term) -> Bool {
  axes.get(condition.axis) is some(axis)
    and axis.name == term.axis
    and axis.values.get(condition.value) is some(value)
    and term.value == value
}

// There's one condition for each term, and no others.
spec fn spells(terms: [Term], axes: [Axis], conditions: [Condition]) -> Bool {
  conditions.size == terms.size
    and every at, term in terms { stands_for(conditions[at], axes, term) }
}

fn condition_for(axes: [Axis], term: Term) -> Condition {
  claim if succeeds { is_known(axes, term) and stands_for(result, axes, term) }
  claim if is_unambiguous(axes) and is_known(axes, term) { succeeds }

  some(wanted) = term.value else fail Fault.malformed
  axis = axes.find_where(each => each.name == term.axis) else fail Fault.unknown_axis(term.axis)
  value = axes[axis].values.find(wanted) else fail Fault.unknown_value(axes[axis], wanted)
  Condition { axis, value }
}

fn conditions_for(axes: [Axis], terms: [Term]) -> List<Condition> {
  claim if succeeds {
    spells(terms, axes, result) and every term in terms { is_known(axes, term) }
  }

  claim if fails and is_unambiguous(axes) {
    any term in terms { not is_known(axes, term) }
  }

  var conditions = List<Condition>()
  for term in terms { conditions.push(condition_for(axes, term)) }
  conditions
}

spec fn are_bad_lines(axes: [Axis], lines: [Text], problems: [Problem]) -> Bool {
  (every problem in problems {
    problem.place < lines.size and not is_valid(axes, lines[problem.place])
  })
    and every place, line in lines {
      is_valid(axes, line) or any problem in problems { problem.place == place }
    }
}

pub spec fn are_in_line_order(rules: [Rule]) -> Bool { is_rising(rules.map(rule => rule.place)) }

pub spec fn has_rule_at(rules: [Rule], place: Int) -> Bool {
  any rule in rules { rule.place == place }
}

// Each line with terms has one rule, in order, which matches just the jobs that the line does, and
// is marked if the line is.
pub spec fn are_read_from(rules: [Rule], axes: [Axis], lines: [Text]) -> Bool {
  are_in_line_order(rules)
    and (every place, line in lines { has_rule_at(rules, place) == (terms_of(line).size > 0) })
    and every rule in rules {
      rule.place < lines.size and rule.is_marked == has_mark(lines[rule.place]) and every job: Job {
        if is_job(axes, job) {
          is_matched(job, rule) == line_matches(axes, lines[rule.place], job)
        }
      }
    }
}

// Blank lines and comments have no rule.
pub fn read(axes: [Axis], lines: [Text]) -> List<Rule> {
  claim if succeeds {
    every line in lines { is_valid(axes, line) }
  }

  // Just the bad lines are rejected, and there's at least one.
  claim if is_unambiguous(axes) and fails Rejected(rejected) {
    not rejected.problems.is_empty() and are_bad_lines(axes, lines, rejected.problems)
  }

  // Each line that has terms gives one rule, in order, and no other line does.
  claim if succeeds {
    every place, line in lines { has_rule_at(result, place) == (terms_of(line).size > 0) }
  }

  claim if succeeds { are_in_line_order(result) }

  // Each rule says just what its line does.
  claim if succeeds {
    every rule in result {
      rule.place < lines.size and spells(terms_of(lines[rule.place]), axes, rule.conditions)
    }
  }

  claim if succeeds and is_unambiguous(axes) { are_read_from(result, axes, lines) }

  // No job is removed that the maintainer didn't name, and none that they named remains.
  claim if succeeds and is_unambiguous(axes) {
    every job: Job {
      if is_job(axes, job) { is_excluded(job, result) == lines_remove(axes, lines, job) }
    }
  }

  var rules = List<Rule>(), problems = List<Problem>()
  for place, line in lines {
    invariant if is_unambiguous(axes) { are_bad_lines(axes, lines[..place], problems) }

    invariant if problems.is_empty() {
      every done in 0..place { has_rule_at(rules, done) == (terms_of(lines[done]).size > 0) }
    }

    invariant every rule in rules {
      rule.place < place
        and spells(terms_of(lines[rule.place]), axes, rule.conditions)
        and rule.is_marked == has_mark(lines[rule.place])
    }

    terms = terms_of(line)
    if terms.is_empty() { continue }
    conditions = conditions_for(axes, terms) catch fault {
      problems.push(Problem { place, fault })
      continue
    }

    rules.push(Rule { conditions, is_marked: has_mark(line), place })
  }

  if not problems.is_empty() { fail Rejected { problems } }
  rules
}
