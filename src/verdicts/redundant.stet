// Finds the rules that several others make needless together.
import ../exclusions { Rule, in_axis_order, is_matched, matches }
import ../lists { is_rising }
import ../matrix { Job }
import ./overlap { agree, never_clash }
import ./verdict { Verdict }

// Whether another rule matches the job, and hasn't been set aside when this one's turn comes. The
// turns go from the last rule to the first.
spec fn has_stand_in(job: [Int], rules: [Rule], verdicts: [Verdict], at: Int) -> Bool {
  any other, rule in rules {
    is_matched(job, rule)
      and other < verdicts.size
      and ((other != at and verdicts[other] is :stays)
        or (other < at and verdicts[other] is :redundant(_)))
  }
}

// Of the rules that aren't dead or covered, just the unmarked ones with a stand-in for each job are
// redundant.
pub spec fn finds_the_redundant(jobs: [Job], rules: [Rule], verdicts: [Verdict]) -> Bool {
  verdicts.size == rules.size and every at, verdict in verdicts {
    if verdict is :stays | :redundant(_) {
      (verdict is :redundant(_))
        == (not rules[at].is_marked and every job in jobs {
          if is_matched(job, rules[at]) { has_stand_in(job, rules, verdicts, at) }
        })
    }
  }
}

// The first rule to match the job either stays, or has a stand-in that does.
pub proof fn a_staying_rule_matches(job: Job, jobs: [Job], rules: [Rule], verdicts: [Verdict]) {
  require finds_the_redundant(jobs, rules, verdicts) and jobs.has(job)
  require any at, rule in rules {
    verdicts[at] is :stays | :redundant(_) and is_matched(job, rule)
  }

  claim any at in 0..rules.size { verdicts[at] is :stays and is_matched(job, rules[at]) }
}

// Changes :stays to :redundant wherever the other rules make it so.
pub fn with_redundant(rules: [Rule], earlier: [Verdict], jobs: [Job]) -> List<Verdict> {
  require earlier.size == rules.size
  proved require every verdict in earlier { verdict is not :redundant(_) }
  claim finds_the_redundant(jobs, rules, result)
  claim every at, verdict in earlier {
    if verdict is :stays { result[at] is :stays | :redundant(_) } else { result[at] == verdict }
  }

  claim every at, verdict in result {
    if verdict is :redundant(sharers) {
      is_rising(sharers) and every other: Size {
        sharers.has(other)
          == (other < rules.size
            and result[other] is :stays
            and never_clash(rules[at], rules[other]))
      }
    }
  }

  candidates = List.filled_by(rules.size, at => Size(at)).filter(at => earlier[at] is :stays)
  prove every at: Size {
    candidates.has(at) == (at < rules.size and earlier[at] is :stays)
  }

  staying = staying_rules(rules, candidates, jobs)
  verdicts = List.filled_by(rules.size, at => {
    if earlier[at] is not :stays or staying.has(at) { return earlier[at] }
    Verdict.redundant(agreeing(rules, staying, rules[at]))
  })

  prove every at, verdict in verdicts { (verdict is :stays) == staying.has(at) }
  prove every at in 0..rules.size {
    every job in jobs {
      has_stand_in(job, rules, verdicts, at) == has_other_rule(job, rules, at, candidates, staying)
    }
  }

  verdicts
}

// Two rules that aren't dead share a job exactly when they agree.
fn agreeing(rules: [Rule], among: [Size], rule: Rule) -> List<Size> {
  proved require is_rising(among) and every at in among { at < rules.size }
  claim is_rising(result)
  claim every at: Size {
    result.has(at) == (among.has(at) and never_clash(rule, rules[at]))
  }

  among.filter(at => agree(rule, rules[at]))
}

// Whether a rule that hasn't been set aside when `tried` has its turn matches the job. Those are
// the earlier candidates, and the later ones that stay.
spec fn has_other_rule(
  job: [Int],
  rules: [Rule],
  tried: Int,
  candidates: [Int],
  staying: [Int],
) -> Bool {
  any other, rule in rules {
    is_matched(job, rule)
      and ((other < tried and candidates.has(other)) or (other > tried and staying.has(other)))
  }
}

// Tries the candidates from the last to the first, and returns those that are marked or aren't
// redundant. Both lists have positions in `rules`.
fn staying_rules(rules: [Rule], candidates: [Size], jobs: [Job]) -> List<Size> {
  proved require is_rising(candidates) and every at in candidates { at < rules.size }
  claim is_rising(result) and every at in result { candidates.has(at) }
  claim every at in candidates {
    result.has(at)
      == (rules[at].is_marked or any job in jobs {
        is_matched(job, rules[at]) and not has_other_rule(job, rules, at, candidates, result)
      })
  }

  // When a rule has its turn, no earlier one has been set aside. So it can only be needed for a job
  // that it's the first to match, and each job meets each rule at most once, however they overlap.
  groups = jobs_by_first_rule(rules, candidates, jobs)
  ordered = in_axis_order(rules)
  var staying = List<Size>()
  for turn, at in reverse candidates {
    invariant is_rising(staying) and every later in staying { candidates[turn..].has(later) }
    invariant every tried in candidates[turn..] {
      staying.has(tried)
        == (rules[tried].is_marked or any job in jobs {
          is_matched(job, rules[tried])
            and not has_other_rule(job, rules, tried, candidates, staying)
        })
    }

    is_redundant = not rules[at].is_marked
      and groups[at].all(job => staying.any(later => matches(ordered[later], jobs[job])))
    prove is_redundant
      == (not rules[at].is_marked and every job in groups[at] {
        any later in staying { is_matched(jobs[job], rules[later]) }
      })

    if not is_redundant { staying.insert(0, at) }
  }

  staying
}

spec fn is_first_rule(job: [Int], rules: [Rule], at: Int, candidates: [Int]) -> Bool {
  candidates.has(at) and every other, rule in rules {
    if other <= at and candidates.has(other) { is_matched(job, rule) == (other == at) }
  }
}

// For each rule, the positions of the jobs that it's the first candidate to match.
fn jobs_by_first_rule(rules: [Rule], candidates: [Size], jobs: [Job]) -> List<List<Size>> {
  proved require is_rising(candidates) and every at in candidates { at < rules.size }
  claim result.size == rules.size
  claim every at, group in result {
    every position: Size {
      group.has(position)
        == (position < jobs.size and is_first_rule(jobs[position], rules, at, candidates))
    }
  }

  ordered = in_axis_order(rules)
  var groups = List.filled(rules.size, List<Size>())
  for position, job in jobs {
    invariant groups.size == rules.size
    invariant every at, group in groups {
      every done: Size {
        group.has(done) == (done < position and is_first_rule(jobs[done], rules, at, candidates))
      }
    }

    if candidates.first_where(at => matches(ordered[at], job)) is some(first) {
      groups[first].push(position)
    }
  }

  groups
}
