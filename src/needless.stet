// The lines of an exclusion list whose rules are dead, covered or redundant.
import ./exclusions { Verdict }
import ./matrix { Axis, Job, is_job }
import ./rule_list { RuleList, line_matches, lines_remove }
import ./syntax { terms_of }

// Whether deleting just this line would bring a job back.
spec fn matters(axes: [Axis], lines: [Text], place: Int) -> Bool {
  any job: Job {
    is_job(axes, job)
      and every other, line in lines { line_matches(axes, line, job) == (other == place) }
  }
}

pub spec fn every_rule_matters(axes: [Axis], lines: [Text]) -> Bool {
  every place, line in lines { terms_of(line).is_empty() or matters(axes, lines, place) }
}

pub spec fn remove_the_same_jobs(axes: [Axis], one: [Text], other: [Text]) -> Bool {
  every job: Job {
    if is_job(axes, job) {
      lines_remove(axes, one, job) == lines_remove(axes, other, job)
    }
  }
}

// The positions of their lines.
pub fn places(list: RuleList, verdicts: [Verdict]) -> List<Size> {
  var found = List<Size>()
  for at, verdict in verdicts {
    if verdict is not :kept { found.push(list.places[at]) }
  }

  found
}

pub fn delete(lines: [Text], needless: [Size]) -> List<Text> {
  // Every other line stays as it was, and in its order.
  claim result == range_list(0, lines.size).filter(at => not needless.has(at)).map(at => lines[at])

  var shorter = List<Text>()
  for place, line in lines {
    if not needless.has(place) { shorter.push(line) }
  }

  shorter
}
