// The lines of an exclusion list whose rules are unmarked, and dead, covered or redundant.
import ./exclusions { is_excluded, meets_all }
import ./matrix { Axis, Job, Matrix, is_job }
import ./rule_list { RuleList, is_read_from, line_matches, lines_remove }
import ./syntax { has_mark, terms_of }
import ./verdicts/verdict { Verdict, keeps_enough, keeps_no_more }
import ./lists { is_rising }

spec fn has_unmarked_rule(line: Str) -> Bool { terms_of(line).size > 0 and not has_mark(line) }

// Whether deleting just this line would bring a job back.
spec fn matters(axes: [Axis], lines: [Text], place: Int) -> Bool {
  any job: Job {
    is_job(axes, job)
      and every other, line in lines { line_matches(axes, line, job) == (other == place) }
  }
}

pub spec fn unmarked_rules_matter(axes: [Axis], lines: [Text]) -> Bool {
  every place, line in lines { not has_unmarked_rule(line) or matters(axes, lines, place) }
}

pub spec fn remove_the_same_jobs(axes: [Axis], one: [Text], other: [Text]) -> Bool {
  every job: Job {
    if is_job(axes, job) {
      lines_remove(axes, one, job) == lines_remove(axes, other, job)
    }
  }
}

spec fn only_unmarked_rules_go(lines: [Text], gone: [Int]) -> Bool {
  every place in gone { 0 <= place < lines.size and has_unmarked_rule(lines[place]) }
}

spec fn leaves_enough(axes: [Axis], lines: [Text], gone: [Int]) -> Bool {
  every job: Job {
    if is_job(axes, job) and lines_remove(axes, lines, job) {
      any place, line in lines { not gone.has(place) and line_matches(axes, line, job) }
    }
  }
}

spec fn still_matters(axes: [Axis], lines: [Text], gone: [Int], place: Int) -> Bool {
  opaque
  any job: Job {
    is_job(axes, job) and every other, line in lines {
      gone.has(other) or line_matches(axes, line, job) == (other == place)
    }
  }
}

// These lines have unmarked rules that can all go at once, and after that no other such rule can.
pub spec fn can_go(axes: [Axis], lines: [Text], gone: [Int]) -> Bool {
  only_unmarked_rules_go(lines, gone)
    and leaves_enough(axes, lines, gone)
    and every place, line in lines {
      gone.has(place) or not has_unmarked_rule(line) or still_matters(axes, lines, gone, place)
    }
}

spec fn are_places(gone: [Int], list: RuleList, verdicts: [Verdict]) -> Bool {
  verdicts.size <= list.places.size
    and (every place in gone { list.places[..verdicts.size].has(place) })
    and every at, verdict in verdicts {
      gone.has(list.places[at]) == (verdict is not :kept and not list.marks[at])
    }
}

// The positions of the needless rules' lines.
pub fn places(list: RuleList, verdicts: [Verdict]) -> List<Size> {
  require verdicts.size == list.rules.size
  claim if is_rising(list.places) { are_places(result, list, verdicts) }

  var found = List<Size>()
  for at, verdict in verdicts {
    if verdict is not :kept and not list.marks[at] { found.push(list.places[at]) }
  }

  found
}

// What holds of the rules holds of the lines that they were read from.
pub proof fn the_places_can_go(
  matrix: Matrix,
  lines: [Text],
  list: RuleList,
  verdicts: [Verdict],
  gone: [Size],
) {
  require is_read_from(list, matrix.axes, lines)
  require keeps_enough(matrix, list.rules, verdicts)
  require keeps_no_more(matrix, list.rules, list.marks, verdicts)
  require are_places(gone, list, verdicts)
  claim can_go(matrix.axes, lines, gone)

  prove only_unmarked_rules_go(lines, gone)
  prove every job: Job {
    if is_job(matrix.axes, job) and lines_remove(matrix.axes, lines, job) {
      is_excluded(job, list.rules)
    }
  }

  prove leaves_enough(matrix.axes, lines, gone)
  prove every at, place in list.places {
    if verdicts[at] is :kept and not list.marks[at] {
      still_matters(matrix.axes, lines, gone, place)
    }
  }

  prove every place in list.places {
    gone.has(place) or has_mark(lines[place]) or still_matters(matrix.axes, lines, gone, place)
  }

  prove every place, line in lines {
    has_unmarked_rule(line) == (list.places.has(place) and not has_mark(line))
  }
}

pub proof fn none_go_if_all_matter(axes: [Axis], lines: [Text], gone: [Size]) {
  require can_go(axes, lines, gone)
  claim gone.is_empty() == unmarked_rules_matter(axes, lines)
}

// `shorter` has the lines at the positions that are left, in order.
spec fn is_left(shorter: [Text], left: [Int], lines: [Text], gone: [Int]) -> Bool {
  shorter.size == left.size
    and is_rising(left)
    and (every at, place in left {
      0 <= place < lines.size and not gone.has(place) and shorter[at] == lines[place]
    })
    and every place in 0..lines.size { gone.has(place) or left.has(place) }
}

proof fn what_is_left_matters(
  axes: [Axis],
  lines: [Text],
  gone: [Size],
  left: [Int],
  shorter: [Text],
) {
  require can_go(axes, lines, gone) and is_left(shorter, left, lines, gone)
  claim remove_the_same_jobs(axes, lines, shorter)
  claim unmarked_rules_matter(axes, shorter)
}

pub proof fn deleting_is_safe(axes: [Axis], lines: [Text], gone: [Size]) {
  require can_go(axes, lines, gone)
  claim remove_the_same_jobs(axes, lines, delete(lines, gone))
  claim unmarked_rules_matter(axes, delete(lines, gone))

  left = range_list(0, lines.size).filter(at => not gone.has(at))
  prove is_rising(left)
  what_is_left_matters(axes, lines, gone, left, delete(lines, gone))
}

pub fn delete(lines: [Text], gone: [Size]) -> List<Text> {
  // Every other line stays as it was, and in its order.
  claim result == range_list(0, lines.size).filter(at => not gone.has(at)).map(at => lines[at])

  var shorter = List<Text>()
  for place, line in lines {
    if not gone.has(place) { shorter.push(line) }
  }

  shorter
}
