// The lines of an exclusion list whose rules are dead, covered or redundant.
import ./exclusions { Verdict }
import ./matrix { Axis, Job, is_job }
import ./rule_list { RuleList, line_matches }
import ./syntax { terms_of }

// Whether deleting just this line would bring a job back.
spec fn matters(axes: [Axis], lines: [Text], place: Int) -> Bool {
  any job: Job {
    is_job(axes, job)
      and every other, line in lines { line_matches(axes, line, job) == (other == place) }
  }
}

pub spec fn every_rule_matters(axes: [Axis], lines: [Text]) -> Bool {
  every place, line in lines { terms_of(line).is_empty() or matters(axes, lines, place) }
}

// The positions of their lines.
pub fn places(list: RuleList, verdicts: [Verdict]) -> List<Size> {
  var found = List<Size>()
  for at, verdict in verdicts {
    if verdict is not :kept { found.push(list.places[at]) }
  }

  found
}
