// Turns the lines of an exclusion list into rules, or rejects them.
import ./exclusions { Condition, Rule, is_excluded, meets_all }
import ./matrix { Axis, Job, is_job, is_unambiguous }
import ./syntax { Term, has_mark, terms_of }
import ./lists { is_rising }

// For each rule, `places` has the position of its line, and `marks` says whether it's marked to
// keep. Blank lines and comments have no rule.
pub data RuleList { rules: List<Rule>, places: List<Size>, marks: List<Bool> }
  where rules.size == places.size and rules.size == marks.size

// An unknown value holds the axis that lacks it.
pub type Fault = malformed | unknown_axis(Text) | unknown_value(Axis, Text)

pub data Problem { place: Size, fault: Fault }

// Has the first fault of each bad line.
pub data Rejected { problems: List<Problem> }

spec fn is_known(axes: [Axis], term: Term) -> Bool {
  any axis in axes {
    axis.name == term.axis and term.value is some(value) and axis.values.has(value)
  }
}

pub spec fn is_valid(axes: [Axis], line: Str) -> Bool {
  every term in terms_of(line) { is_known(axes, term) }
}

// These three say what a line means by its words alone, without the rule that it's turned into.
spec fn has_term(axes: [Axis], job: [Int], term: Term) -> Bool {
  any at, axis in axes {
    axis.name == term.axis
      and job.get(at) is some(chosen)
      and axis.values.get(chosen) is some(value)
      and term.value == value
  }
}

pub spec fn line_matches(axes: [Axis], line: Str, job: [Int]) -> Bool {
  terms_of(line).size > 0 and every term in terms_of(line) { has_term(axes, job, term) }
}

pub spec fn lines_remove(axes: [Axis], lines: [Text], job: [Int]) -> Bool {
  any line in lines { line_matches(axes, line, job) }
}

spec fn stands_for(condition: Condition, axes: [Axis], term: Term) -> Bool {
  axes.get(condition.axis) is some(axis)
    and axis.name == term.axis
    and axis.values.get(condition.value) is some(value)
    and term.value == value
}

// The rule has one condition for each term, and no others.
spec fn spells(terms: [Term], axes: [Axis], rule: [Condition]) -> Bool {
  rule.size == terms.size and every at, term in terms { stands_for(rule[at], axes, term) }
}

fn condition_for(axes: [Axis], term: Term) -> Condition {
  claim if succeeds { is_known(axes, term) and stands_for(result, axes, term) }
  claim if is_unambiguous(axes) and is_known(axes, term) { succeeds }

  some(wanted) = term.value else fail Fault.malformed
  axis = axes.find_where(each => each.name == term.axis) else fail Fault.unknown_axis(term.axis)
  value = axes[axis].values.find(wanted) else fail Fault.unknown_value(axes[axis], wanted)
  Condition { axis, value }
}

fn rule_for(axes: [Axis], terms: [Term]) -> Rule {
  claim if succeeds {
    spells(terms, axes, result) and every term in terms { is_known(axes, term) }
  }

  claim if fails and is_unambiguous(axes) {
    any term in terms { not is_known(axes, term) }
  }

  var rule = List<Condition>()
  for term in terms { rule.push(condition_for(axes, term)) }
  rule
}

spec fn are_bad_lines(axes: [Axis], lines: [Text], problems: [Problem]) -> Bool {
  (every problem in problems {
    problem.place < lines.size and not is_valid(axes, lines[problem.place])
  })
    and every place, line in lines {
      is_valid(axes, line) or any problem in problems { problem.place == place }
    }
}

// Each line with terms has one rule, in order, which matches just the jobs that the line does, and
// is marked if the line is.
pub spec fn is_read_from(list: RuleList, axes: [Axis], lines: [Text]) -> Bool {
  is_rising(list.places)
    and (every place, line in lines { list.places.has(place) == (terms_of(line).size > 0) })
    and every at, place in list.places {
      place < lines.size and list.marks[at] == has_mark(lines[place]) and every job: Job {
        if is_job(axes, job) {
          meets_all(job, list.rules[at]) == line_matches(axes, lines[place], job)
        }
      }
    }
}

pub fn read(axes: [Axis], lines: [Text]) -> RuleList {
  claim if succeeds {
    every line in lines { is_valid(axes, line) }
  }

  // Just the bad lines are rejected, and there's at least one.
  claim if is_unambiguous(axes) and fails Rejected(rejected) {
    not rejected.problems.is_empty() and are_bad_lines(axes, lines, rejected.problems)
  }

  // Each line that has terms gives one rule, in order, and no other line does.
  claim if succeeds {
    every place, line in lines { result.places.has(place) == (terms_of(line).size > 0) }
  }

  claim if succeeds { is_rising(result.places) }

  // Each rule says just what its line does.
  claim if succeeds {
    every at, place in result.places {
      place < lines.size and spells(terms_of(lines[place]), axes, result.rules[at])
    }
  }

  claim if succeeds and is_unambiguous(axes) { is_read_from(result, axes, lines) }

  // No job is removed that the maintainer didn't name, and none that they named remains.
  claim if succeeds and is_unambiguous(axes) {
    every job: Job {
      if is_job(axes, job) {
        is_excluded(job, result.rules) == lines_remove(axes, lines, job)
      }
    }
  }

  var rules = List<Rule>(), places = List<Size>(), problems = List<Problem>()
  for place, line in lines {
    invariant if is_unambiguous(axes) { are_bad_lines(axes, lines[..place], problems) }

    invariant if problems.is_empty() {
      every done in 0..place { places.has(done) == (terms_of(lines[done]).size > 0) }
    }

    invariant rules.size == places.size and is_rising(places)
    invariant every at, done in places {
      done < place and spells(terms_of(lines[done]), axes, rules[at])
    }

    terms = terms_of(line)
    if terms.is_empty() { continue }
    rule = rule_for(axes, terms) catch fault {
      problems.push(Problem { place, fault })
      continue
    }

    rules.push(rule)
    places.push(place)
  }

  if not problems.is_empty() { fail Rejected { problems } }
  RuleList { rules, places, marks: places.map(place => has_mark(lines[place])) }
}
