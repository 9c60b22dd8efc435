// The lines of an exclusion list whose rules are unmarked, and dead, covered or redundant.
import ./exclusions { Rule, is_excluded, is_matched }
import ./lists { is_rising }
import ./matrix { Axis, Job, Matrix, is_job }
import ./rule_list { are_in_line_order, are_read_from, has_rule_at, line_matches, lines_remove }
import ./syntax { has_mark, terms_of }
import ./verdicts/verdict { Verdict, is_needless, enough_stay, no_more_stay }

spec fn has_unmarked_rule(line: Str) -> Bool { terms_of(line).size > 0 and not has_mark(line) }

// Whether deleting just this line would bring a job back.
spec fn matters(axes: [Axis], lines: [Text], place: Int) -> Bool {
  any job: Job {
    is_job(axes, job)
      and every other, line in lines { line_matches(axes, line, job) == (other == place) }
  }
}

pub spec fn unmarked_rules_matter(axes: [Axis], lines: [Text]) -> Bool {
  every place, line in lines { not has_unmarked_rule(line) or matters(axes, lines, place) }
}

pub spec fn remove_the_same_jobs(axes: [Axis], one: [Text], other: [Text]) -> Bool {
  every job: Job {
    if is_job(axes, job) {
      lines_remove(axes, one, job) == lines_remove(axes, other, job)
    }
  }
}

spec fn only_unmarked_rules_go(lines: [Text], gone: [Int]) -> Bool {
  every place in gone { 0 <= place < lines.size and has_unmarked_rule(lines[place]) }
}

spec fn leaves_enough(axes: [Axis], lines: [Text], gone: [Int]) -> Bool {
  every job: Job {
    if is_job(axes, job) and lines_remove(axes, lines, job) {
      any place, line in lines { not gone.has(place) and line_matches(axes, line, job) }
    }
  }
}

spec fn still_matters(axes: [Axis], lines: [Text], gone: [Int], place: Int) -> Bool {
  opaque
  any job: Job {
    is_job(axes, job) and every other, line in lines {
      gone.has(other) or line_matches(axes, line, job) == (other == place)
    }
  }
}

// These lines have unmarked rules that can all go at once, and after that no other such rule can.
pub spec fn can_go(axes: [Axis], lines: [Text], gone: [Int]) -> Bool {
  only_unmarked_rules_go(lines, gone)
    and leaves_enough(axes, lines, gone)
    and every place, line in lines {
      gone.has(place) or not has_unmarked_rule(line) or still_matters(axes, lines, gone, place)
    }
}

spec fn are_places(gone: [Int], rules: [Rule], verdicts: [Verdict]) -> Bool {
  verdicts.size <= rules.size
    and (every place in gone { has_rule_at(rules[..verdicts.size], place) })
    and every at, verdict in verdicts {
      gone.has(rules[at].place) == (verdict is not :stays and not rules[at].is_marked)
    }
}

// The positions of the needless rules' lines.
pub fn places(rules: [Rule], verdicts: [Verdict]) -> List<Size> {
  require verdicts.size == rules.size
  claim if are_in_line_order(rules) { are_places(result, rules, verdicts) }

  var found = List<Size>()
  for at, rule in rules {
    if is_needless(rule, verdicts[at]) { found.push(rule.place) }
  }

  found
}

// What holds of the rules holds of the lines that they were read from.
pub proof fn the_places_can_go(
  matrix: Matrix,
  lines: [Text],
  rules: [Rule],
  verdicts: [Verdict],
  gone: [Size],
) {
  require are_read_from(rules, matrix.axes, lines)
  require enough_stay(matrix, rules, verdicts)
  require no_more_stay(matrix, rules, verdicts)
  require are_places(gone, rules, verdicts)
  claim can_go(matrix.axes, lines, gone)

  prove only_unmarked_rules_go(lines, gone)
  prove every job: Job {
    if is_job(matrix.axes, job) and lines_remove(matrix.axes, lines, job) {
      is_excluded(job, rules)
    }
  }

  prove leaves_enough(matrix.axes, lines, gone)
  prove every at, rule in rules {
    if verdicts[at] is :stays and not rule.is_marked {
      still_matters(matrix.axes, lines, gone, rule.place)
    }
  }

  prove every rule in rules {
    gone.has(rule.place)
      or has_mark(lines[rule.place])
      or still_matters(matrix.axes, lines, gone, rule.place)
  }

  prove every place, line in lines {
    has_unmarked_rule(line) == (has_rule_at(rules, place) and not has_mark(line))
  }
}

pub proof fn none_go_if_all_matter(axes: [Axis], lines: [Text], gone: [Size]) {
  require can_go(axes, lines, gone)
  claim gone.is_empty() == unmarked_rules_matter(axes, lines)
}

// `shorter` has the lines at the positions that are left, in order.
spec fn is_left(shorter: [Text], left: [Int], lines: [Text], gone: [Int]) -> Bool {
  shorter.size == left.size
    and is_rising(left)
    and (every at, place in left {
      0 <= place < lines.size and not gone.has(place) and shorter[at] == lines[place]
    })
    and every place in 0..lines.size { gone.has(place) or left.has(place) }
}

proof fn what_is_left_matters(
  axes: [Axis],
  lines: [Text],
  gone: [Size],
  left: [Int],
  shorter: [Text],
) {
  require can_go(axes, lines, gone) and is_left(shorter, left, lines, gone)
  claim remove_the_same_jobs(axes, lines, shorter)
  claim unmarked_rules_matter(axes, shorter)
}

pub proof fn deleting_is_safe(axes: [Axis], lines: [Text], gone: [Size]) {
  require can_go(axes, lines, gone)
  claim remove_the_same_jobs(axes, lines, delete(lines, gone))
  claim unmarked_rules_matter(axes, delete(lines, gone))

  left = range_list(0, lines.size).filter(at => not gone.has(at))
  prove is_rising(left)
  what_is_left_matters(axes, lines, gone, left, delete(lines, gone))
}

pub fn delete(lines: [Text], gone: [Size]) -> List<Text> {
  // Every other line stays as it was, and in its order.
  claim result == range_list(0, lines.size).filter(at => not gone.has(at)).map(at => lines[at])

  var shorter = List<Text>()
  for place, line in lines {
    if not gone.has(place) { shorter.push(line) }
  }

  shorter
}
