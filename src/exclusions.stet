// Exclusion rules, and what they do to a matrix.
import ./matrix { Job, Matrix, has_no_repeats, is_job }

// Asks for one value on one axis. Both are positions in the matrix's lists.
pub data Condition { axis: Size, value: Size }

// A rule matches the jobs that meet all of its conditions.
pub type Rule = List<Condition>

pub spec fn meets_all(job: [Int], rule: [Condition]) -> Bool {
  every condition in rule {
    condition.axis < job.size and job[condition.axis] == condition.value
  }
}

pub spec fn is_excluded(job: [Int], rules: [Rule]) -> Bool {
  any rule in rules { meets_all(job, rule) }
}

fn matches(rule: [Condition], job: [Int]) -> Bool {
  claim result == meets_all(job, rule)

  rule.all(condition => job.get(condition.axis) == condition.value)
}

// Both lists are in the matrix's order.
pub data Selection { remaining: List<Job>, removed: List<Job> }

pub fn select_jobs(matrix: Matrix, rules: [Rule]) -> Selection {
  claim every job: Job {
    result.remaining.has(job) == (is_job(matrix.axes, job) and not is_excluded(job, rules))
  }

  claim every job: Job {
    result.removed.has(job) == (is_job(matrix.axes, job) and is_excluded(job, rules))
  }

  claim has_no_repeats(result.remaining) and has_no_repeats(result.removed)

  var remaining = List<Job>(), removed = List<Job>()
  for at, job in matrix.jobs {
    invariant every done: Job {
      remaining.has(done) == (matrix.jobs[..at].has(done) and not is_excluded(done, rules))
    }

    invariant every done: Job {
      removed.has(done) == (matrix.jobs[..at].has(done) and is_excluded(done, rules))
    }

    if rules.any(rule => matches(rule, job)) { removed.push(job) } else { remaining.push(job) }
  }

  Selection { remaining, removed }
}

// A covered rule holds the position of the rule that covers it.
pub type Verdict = kept | dead | covered(Size)

pub spec fn is_subset(fewer: [Condition], more: [Condition]) -> Bool {
  every condition in fewer { more.has(condition) }
}

// Of two rules with the same conditions, only the earlier covers the later. If each were reported,
// a maintainer could delete both.
pub spec fn covers(rules: [Rule], broad: Int, narrow: Int) -> Bool {
  0 <= broad < rules.size
    and 0 <= narrow < rules.size
    and is_subset(rules[broad], rules[narrow])
    and (broad < narrow or not is_subset(rules[narrow], rules[broad]))
}

fn has_all(more: [Condition], fewer: [Condition]) -> Bool {
  claim result == is_subset(fewer, more)

  fewer.all(condition => more.has(condition))
}

// Finds a rule that covers this one and that nothing covers in turn, so that the report never
// points to a rule that it also suggests deleting.
fn broadest_cover(rules: [Rule], narrow: Size) -> Size? {
  require narrow < rules.size
  claim if result is some(broad) { covers(rules, broad, narrow) }
  claim every other in 0..rules.size { not covers(rules, other, result else narrow) }

  var best = narrow
  for at, rule in rules {
    // The best so far is the rule itself, until one is found that covers it.
    invariant best == narrow or covers(rules, best, narrow)

    // Covering is transitive, so a rule that was passed over can't cover a later best, and one pass
    // is enough.
    invariant every other in 0..at { not covers(rules, other, best) }

    if has_all(rules[best], rule) and (at < best or not has_all(rule, rules[best])) { best = at }
  }

  if best == narrow { none } else { best }
}

pub spec fn matches_no_job(matrix: Matrix, rule: [Condition]) -> Bool {
  every job: Job { not (is_job(matrix.axes, job) and meets_all(job, rule)) }
}

// Whether the two never ask for different values of one axis.
fn agree(one: [Condition], other: [Condition]) -> Bool {
  one.all(mine => other.all(theirs => mine.axis != theirs.axis or mine.value == theirs.value))
}

// The jobs are a full product, so the conditions settle this without a search.
fn is_dead(matrix: Matrix, rule: [Condition]) -> Bool {
  claim result == matches_no_job(matrix, rule)

  is_in_range = rule.all(
    condition => matrix.axes.get(condition.axis) is some(axis)
      and condition.value < axis.values.size
  )
  matrix.jobs.is_empty() or not is_in_range or not agree(rule, rule)
}

// Gives a verdict on each rule, in order. A dead rule isn't also called covered.
pub fn judge(matrix: Matrix, rules: [Rule]) -> List<Verdict> {
  claim result.size == rules.size
  claim every at, verdict in result { (verdict is :dead) == matches_no_job(matrix, rules[at]) }

  // A covered rule names another, which is kept, asks for no more, and matches all of its jobs.
  claim every at, verdict in result {
    if verdict is :covered(broad) {
      broad != at
        and broad < rules.size
        and result[broad] is :kept
        and is_subset(rules[broad], rules[at])
        and every job: Job {
          if meets_all(job, rules[at]) { meets_all(job, rules[broad]) }
        }
    }
  }

  // No rule that could be called covered is missed.
  claim every at, verdict in result {
    if verdict is :kept {
      every other in 0..rules.size { not covers(rules, other, at) }
    }
  }

  // Deleting every rule that's reported, all at once, brings no job back.
  claim every job: Job {
    if is_job(matrix.axes, job) and is_excluded(job, rules) {
      any at in 0..rules.size { result[at] is :kept and meets_all(job, rules[at]) }
    }
  }

  List.filled_by(rules.size, at => verdict_on(matrix, rules, at))
}

fn verdict_on(matrix: Matrix, rules: [Rule], at: Size) -> Verdict {
  require at < rules.size

  if is_dead(matrix, rules[at]) { return :dead }
  if broadest_cover(rules, at) is some(broad) { :covered(broad) } else { :kept }
}
