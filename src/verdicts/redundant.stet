// Finds the rules that several others make needless together.
import ../exclusions { Condition, Rule, in_axis_order, matches, meets_all }
import ../lists { is_rising }
import ../matrix { Job }
import ./overlap { agree, never_clash }
import ./verdict { Verdict }

// Whether another rule matches the job, and hasn't been set aside when this one's turn comes. The
// turns go from the last rule to the first.
spec fn has_stand_in(job: [Int], rules: [Rule], verdicts: [Verdict], at: Int) -> Bool {
  any other, rule in rules {
    meets_all(job, rule)
      and other < verdicts.size
      and ((other != at and verdicts[other] is :kept)
        or (other < at and verdicts[other] is :redundant(_)))
  }
}

// Of the rules that aren't dead or covered, just the unmarked ones with a stand-in for each job are
// redundant.
pub spec fn finds_the_redundant(
  jobs: [Job],
  rules: [Rule],
  marks: [Bool],
  verdicts: [Verdict],
) -> Bool {
  verdicts.size == rules.size and marks.size == rules.size and every at, verdict in verdicts {
    if verdict is :kept | :redundant(_) {
      (verdict is :redundant(_))
        == (not marks[at] and every job in jobs {
          if meets_all(job, rules[at]) { has_stand_in(job, rules, verdicts, at) }
        })
    }
  }
}

// The first rule to match the job is either kept, or has a stand-in that is.
pub proof fn a_kept_rule_matches(
  job: Job,
  jobs: [Job],
  rules: [Rule],
  marks: [Bool],
  verdicts: [Verdict],
) {
  require finds_the_redundant(jobs, rules, marks, verdicts) and jobs.has(job)
  require any at, rule in rules {
    verdicts[at] is :kept | :redundant(_) and meets_all(job, rule)
  }

  claim any at in 0..rules.size { verdicts[at] is :kept and meets_all(job, rules[at]) }
}

// Changes :kept to :redundant wherever the other rules make it so.
pub fn with_redundant(
  rules: [Rule],
  marks: [Bool],
  earlier: [Verdict],
  jobs: [Job],
) -> List<Verdict> {
  require earlier.size == rules.size and marks.size == rules.size
  proved require every verdict in earlier { verdict is not :redundant(_) }
  claim finds_the_redundant(jobs, rules, marks, result)
  claim every at, verdict in earlier {
    if verdict is :kept { result[at] is :kept | :redundant(_) } else { result[at] == verdict }
  }

  claim every at, verdict in result {
    if verdict is :redundant(sharers) {
      is_rising(sharers) and every other: Size {
        sharers.has(other)
          == (other < rules.size
            and result[other] is :kept
            and never_clash(rules[at], rules[other]))
      }
    }
  }

  candidates = List.filled_by(rules.size, at => Size(at)).filter(at => earlier[at] is :kept)
  prove every at: Size {
    candidates.has(at) == (at < rules.size and earlier[at] is :kept)
  }

  ordered = in_axis_order(rules)
  staying = staying_rules(ordered, marks, candidates, jobs)
  verdicts = List.filled_by(rules.size, at => {
    if earlier[at] is not :kept or staying.has(at) { return earlier[at] }
    Verdict.redundant(agreeing(rules, staying, rules[at]))
  })

  prove every at, verdict in verdicts { (verdict is :kept) == staying.has(at) }
  prove every at, verdict in verdicts { (verdict is :kept | :redundant(_)) == candidates.has(at) }
  prove every at in 0..rules.size {
    every job in jobs {
      has_stand_in(job, rules, verdicts, at)
        == has_other_rule(job, ordered, at, candidates, staying)
    }
  }

  verdicts
}

// Two rules that aren't dead share a job exactly when they agree.
fn agreeing(rules: [Rule], among: [Size], rule: [Condition]) -> List<Size> {
  proved require is_rising(among) and every at in among { at < rules.size }
  claim is_rising(result)
  claim every at: Size {
    result.has(at) == (among.has(at) and never_clash(rule, rules[at]))
  }

  among.filter(at => agree(rule, rules[at]))
}

// Whether a rule that hasn't been set aside when `tried` has its turn matches the job. Those are
// the earlier candidates, and the later ones that stay.
spec fn has_other_rule(
  job: [Int],
  rules: [Rule],
  tried: Int,
  candidates: [Int],
  staying: [Int],
) -> Bool {
  any other, rule in rules {
    meets_all(job, rule)
      and ((other < tried and candidates.has(other)) or (other > tried and staying.has(other)))
  }
}

// Tries the candidates from the last to the first, and returns those that are marked or aren't
// redundant. Both lists have positions in `rules`.
fn staying_rules(rules: [Rule], marks: [Bool], candidates: [Size], jobs: [Job]) -> List<Size> {
  require marks.size == rules.size
  proved require is_rising(candidates) and every at in candidates { at < rules.size }
  claim is_rising(result) and every at in result { candidates.has(at) }
  claim every at in candidates {
    result.has(at)
      == (marks[at] or any job in jobs {
        meets_all(job, rules[at]) and not has_other_rule(job, rules, at, candidates, result)
      })
  }

  // When a rule has its turn, no earlier one has been set aside. So it can only be needed for a job
  // that it's the first to match, and each job meets each rule at most once, however they overlap.
  groups = jobs_by_first_rule(rules, candidates, jobs)
  var staying = List<Size>()
  for turn, at in reverse candidates {
    invariant is_rising(staying) and every later in staying { candidates[turn..].has(later) }
    invariant every tried in candidates[turn..] {
      staying.has(tried)
        == (marks[tried] or any job in jobs {
          meets_all(job, rules[tried])
            and not has_other_rule(job, rules, tried, candidates, staying)
        })
    }

    is_redundant = not marks[at]
      and groups[at].all(job => staying.any(later => matches(rules[later], jobs[job])))
    if not is_redundant { staying.insert(0, at) }
  }

  staying
}

spec fn is_first_rule(job: [Int], rules: [Rule], at: Int, candidates: [Int]) -> Bool {
  candidates.has(at) and every other, rule in rules {
    if other <= at and candidates.has(other) { meets_all(job, rule) == (other == at) }
  }
}

// For each rule, the positions of the jobs that it's the first candidate to match.
fn jobs_by_first_rule(rules: [Rule], candidates: [Size], jobs: [Job]) -> List<List<Size>> {
  proved require is_rising(candidates) and every at in candidates { at < rules.size }
  claim result.size == rules.size
  claim every at, group in result {
    every position: Size {
      group.has(position)
        == (position < jobs.size and is_first_rule(jobs[position], rules, at, candidates))
    }
  }

  var groups = List.filled(rules.size, List<Size>())
  for position, job in jobs {
    invariant groups.size == rules.size

    if candidates.first_where(at => matches(rules[at], job)) is some(first) {
      groups[first].push(position)
    }
  }

  groups
}
