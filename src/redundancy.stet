// Finds the rules that several others make needless together.
import ./exclusions { Rule, matches, meets_all }
import ./matrix { Job }

// Whether a rule that hasn't been set aside when `tried` has its turn matches the job. Those are
// the earlier candidates, and the later ones that stay.
spec fn has_other_rule(
  job: [Int],
  rules: [Rule],
  tried: Int,
  candidates: [Int],
  staying: [Int],
) -> Bool {
  any other, rule in rules {
    meets_all(job, rule)
      and ((other < tried and candidates.has(other)) or (other > tried and staying.has(other)))
  }
}

// Tries the candidates from the last to the first, and returns those that aren't redundant. Both
// lists have rising positions in `rules`.
pub fn staying_rules(rules: [Rule], candidates: [Size], jobs: [Job]) -> List<Size> {
  claim every at, rule in rules {
    result.has(at)
      == (candidates.has(at) and any job in jobs {
        meets_all(job, rule) and not has_other_rule(job, rules, at, candidates, result)
      })
  }

  // When a rule has its turn, no earlier one has been set aside. So it can only be needed for a job
  // that it's the first to match, and each job meets each rule at most once, however they overlap.
  groups = jobs_by_first_rule(rules, candidates, jobs)
  var staying = List<Size>()
  for at in reverse candidates {
    is_redundant = groups[at].all(job => staying.any(later => matches(rules[later], jobs[job])))
    if not is_redundant { staying.insert(0, at) }
  }

  staying
}

// For each rule, the positions of the jobs that it's the first candidate to match.
fn jobs_by_first_rule(rules: [Rule], candidates: [Size], jobs: [Job]) -> List<List<Size>> {
  var groups = List.filled(rules.size, List<Size>())
  for position, job in jobs {
    if candidates.first_where(at => matches(rules[at], job)) is some(first) {
      groups[first].push(position)
    }
  }

  groups
}
