// Finds the rules that several others make needless together.
import ./exclusions { Rule, is_rising, matches, meets_all }
import ./matrix { Job }

// Whether a rule that hasn't been set aside when `tried` has its turn matches the job. Those are
// the earlier candidates, and the later ones that stay.
pub spec fn has_other_rule(
  job: [Int],
  rules: [Rule],
  tried: Int,
  candidates: [Int],
  staying: [Int],
) -> Bool {
  any other, rule in rules {
    meets_all(job, rule)
      and ((other < tried and candidates.has(other)) or (other > tried and staying.has(other)))
  }
}

// Tries the candidates from the last to the first, and returns those that are marked or aren't
// redundant. Both lists have positions in `rules`.
pub fn staying_rules(rules: [Rule], marks: [Bool], candidates: [Size], jobs: [Job]) -> List<Size> {
  require marks.size == rules.size
  proved require is_rising(candidates) and every at in candidates { at < rules.size }
  claim is_rising(result) and every at in result { candidates.has(at) }
  claim every at in candidates {
    result.has(at)
      == (marks[at] or any job in jobs {
        meets_all(job, rules[at]) and not has_other_rule(job, rules, at, candidates, result)
      })
  }

  // When a rule has its turn, no earlier one has been set aside. So it can only be needed for a job
  // that it's the first to match, and each job meets each rule at most once, however they overlap.
  groups = jobs_by_first_rule(rules, candidates, jobs)
  var staying = List<Size>()
  for turn, at in reverse candidates {
    invariant is_rising(staying) and every later in staying { candidates[turn..].has(later) }
    invariant every tried in candidates[turn..] {
      staying.has(tried)
        == (marks[tried] or any job in jobs {
          meets_all(job, rules[tried])
            and not has_other_rule(job, rules, tried, candidates, staying)
        })
    }

    is_redundant = not marks[at]
      and groups[at].all(job => staying.any(later => matches(rules[later], jobs[job])))
    if not is_redundant { staying.insert(0, at) }
  }

  staying
}

spec fn is_first_rule(job: [Int], rules: [Rule], at: Int, candidates: [Int]) -> Bool {
  candidates.has(at) and every other, rule in rules {
    if other <= at and candidates.has(other) { meets_all(job, rule) == (other == at) }
  }
}

// For each rule, the positions of the jobs that it's the first candidate to match.
fn jobs_by_first_rule(rules: [Rule], candidates: [Size], jobs: [Job]) -> List<List<Size>> {
  proved require is_rising(candidates) and every at in candidates { at < rules.size }
  claim result.size == rules.size
  claim every at, group in result {
    every position: Size {
      group.has(position)
        == (position < jobs.size and is_first_rule(jobs[position], rules, at, candidates))
    }
  }

  var groups = List.filled(rules.size, List<Size>())
  for position, job in jobs {
    invariant groups.size == rules.size

    if candidates.first_where(at => matches(rules[at], job)) is some(first) {
      groups[first].push(position)
    }
  }

  groups
}
