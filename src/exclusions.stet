// Exclusion rules, and what they do to a matrix.
import ./matrix { Job, Matrix, has_no_repeats, is_job }
import ./redundancy

// Asks for one value on one axis. Both are positions in the matrix's lists.
pub data Condition { axis: Size, value: Size }

// A rule matches the jobs that meet all of its conditions.
pub type Rule = List<Condition>

pub spec fn meets_all(job: [Int], rule: [Condition]) -> Bool {
  every condition in rule {
    condition.axis < job.size and job[condition.axis] == condition.value
  }
}

pub spec fn is_excluded(job: [Int], rules: [Rule]) -> Bool {
  any rule in rules { meets_all(job, rule) }
}

pub fn matches(rule: [Condition], job: [Int]) -> Bool {
  claim result == meets_all(job, rule)

  rule.all(condition => job.get(condition.axis) == condition.value)
}

// Sorts each rule's conditions, for a pass over the jobs. Neighboring jobs differ in their last
// axes, so a rule then fails at the same condition for long stretches, which makes a pass several
// times faster.
fn in_axis_order(rules: [Rule]) -> List<Rule> {
  claim result.size == rules.size
  claim every at, rule in rules {
    every job: Job { meets_all(job, result[at]) == meets_all(job, rule) }
  }

  rules.map(rule => rule.sorted_by(condition => condition.axis))
}

// Both lists are in the matrix's order.
pub data Selection { remaining: List<Job>, removed: List<Job> }

pub fn select_jobs(matrix: Matrix, rules: [Rule]) -> Selection {
  claim every job: Job {
    result.remaining.has(job) == (is_job(matrix.axes, job) and not is_excluded(job, rules))
  }

  claim every job: Job {
    result.removed.has(job) == (is_job(matrix.axes, job) and is_excluded(job, rules))
  }

  claim has_no_repeats(result.remaining) and has_no_repeats(result.removed)

  ordered = in_axis_order(rules)
  var remaining = List<Job>(), removed = List<Job>()
  for at, job in matrix.jobs {
    invariant every done: Job {
      remaining.has(done) == (matrix.jobs[..at].has(done) and not is_excluded(done, rules))
    }

    invariant every done: Job {
      removed.has(done) == (matrix.jobs[..at].has(done) and is_excluded(done, rules))
    }

    if ordered.any(rule => matches(rule, job)) { removed.push(job) } else { remaining.push(job) }
  }

  Selection { remaining, removed }
}

// A covered rule holds the position of the rule that covers it, and a redundant one those of the
// kept rules that share a job with it. All but the kept rules are needless.
pub type Verdict = kept | dead | covered(Size) | redundant(List<Size>)

pub spec fn is_subset(fewer: [Condition], more: [Condition]) -> Bool {
  every condition in fewer { more.has(condition) }
}

// Of two rules with the same conditions, only the earlier covers the later. If each were reported,
// a maintainer could delete both.
pub spec fn covers(rules: [Rule], broad: Int, narrow: Int) -> Bool {
  0 <= broad < rules.size
    and 0 <= narrow < rules.size
    and is_subset(rules[broad], rules[narrow])
    and (broad < narrow or not is_subset(rules[narrow], rules[broad]))
}

fn has_all(more: [Condition], fewer: [Condition]) -> Bool {
  claim result == is_subset(fewer, more)

  fewer.all(condition => more.has(condition))
}

// Finds a rule that covers this one and that nothing covers in turn, so that the report never
// points to a rule that it also calls covered.
fn broadest_cover(rules: [Rule], narrow: Size) -> Size? {
  require narrow < rules.size
  claim if result is some(broad) { covers(rules, broad, narrow) }
  claim every other in 0..rules.size { not covers(rules, other, result else narrow) }

  var best = narrow
  for at, rule in rules {
    // The best so far is the rule itself, until one is found that covers it.
    invariant best == narrow or covers(rules, best, narrow)

    // Covering is transitive, so a rule that was passed over can't cover a later best, and one pass
    // is enough.
    invariant every other in 0..at { not covers(rules, other, best) }

    if has_all(rules[best], rule) and (at < best or not has_all(rule, rules[best])) { best = at }
  }

  if best == narrow { none } else { best }
}

pub spec fn matches_no_job(matrix: Matrix, rule: [Condition]) -> Bool {
  every job: Job { not (is_job(matrix.axes, job) and meets_all(job, rule)) }
}

// Whether the two never ask for different values of one axis.
fn agree(one: [Condition], other: [Condition]) -> Bool {
  one.all(mine => other.all(theirs => mine.axis != theirs.axis or mine.value == theirs.value))
}

// The jobs are a full product, so the conditions settle this without a search.
fn is_dead(matrix: Matrix, rule: [Condition]) -> Bool {
  claim result == matches_no_job(matrix, rule)

  is_in_range = rule.all(
    condition => matrix.axes.get(condition.axis) is some(axis)
      and condition.value < axis.values.size
  )
  matrix.jobs.is_empty() or not is_in_range or not agree(rule, rule)
}

pub spec fn share_a_job(matrix: Matrix, one: [Condition], other: [Condition]) -> Bool {
  any job: Job {
    is_job(matrix.axes, job) and meets_all(job, one) and meets_all(job, other)
  }
}

// Whether each of a rule's jobs is matched by another that isn't set aside when its turn comes. The
// turns go from the last rule to the first.
spec fn is_redundant(matrix: Matrix, rules: [Rule], verdicts: [Verdict], at: Int) -> Bool {
  every job: Job {
    if is_job(matrix.axes, job) and meets_all(job, rules[at]) {
      any other, verdict in verdicts {
        meets_all(job, rules[other])
          and ((other != at and verdict is :kept) or (other < at and verdict is :redundant(_)))
      }
    }
  }
}

pub spec fn are_removed(matrix: Matrix, rules: [Rule], jobs: [Job]) -> Bool {
  every job: Job {
    jobs.has(job) == (is_job(matrix.axes, job) and is_excluded(job, rules))
  }
}

// Gives a verdict on each rule, in order. A dead rule isn't also called covered, and neither is
// called redundant.
pub fn judge(matrix: Matrix, rules: [Rule], removed: [Job]) -> List<Verdict> {
  proved require are_removed(matrix, rules, removed)
  claim result.size == rules.size
  claim every at, verdict in result { (verdict is :dead) == matches_no_job(matrix, rules[at]) }

  // A covered rule names another, which is neither dead nor covered, asks for no more, and matches
  // all of its jobs.
  claim every at, verdict in result {
    if verdict is :covered(broad) {
      broad != at
        and broad < rules.size
        and result[broad] is :kept | :redundant(_)
        and is_subset(rules[broad], rules[at])
        and every job: Job {
          if meets_all(job, rules[at]) { meets_all(job, rules[broad]) }
        }
    }
  }

  // No rule that could be called covered is missed.
  claim every at, verdict in result {
    if verdict is :kept | :redundant(_) {
      every other in 0..rules.size { not covers(rules, other, at) }
    }
  }

  // Of the other rules, just the redundant ones are called that.
  claim every at, verdict in result {
    if verdict is :kept | :redundant(_) {
      (verdict is :redundant(_)) == is_redundant(matrix, rules, result, at)
    }
  }

  // A redundant rule names each kept rule that shares a job with it, in order, and no other.
  claim every at, verdict in result {
    if verdict is :redundant(sharers) {
      sharers == range_list(0, rules.size)
        .filter(other => result[other] is :kept and share_a_job(matrix, rules[at], rules[other]))
    }
  }

  // Deleting every rule that's reported, all at once, brings no job back.
  claim every job: Job {
    if is_job(matrix.axes, job) and is_excluded(job, rules) {
      any at in 0..rules.size { result[at] is :kept and meets_all(job, rules[at]) }
    }
  }

  // Deleting any one more would: each kept rule has a job that no other kept rule matches.
  claim every at, verdict in result {
    if verdict is :kept {
      any job: Job {
        is_job(matrix.axes, job) and every other, rule in rules {
          if result[other] is :kept { meets_all(job, rule) == (other == at) }
        }
      }
    }
  }

  var verdicts = List.filled_by(rules.size, at => verdict_on(matrix, rules, at))
  candidates = List.filled_by(rules.size, at => Size(at)).filter(at => verdicts[at] is :kept)
  staying = redundancy.staying_rules(in_axis_order(rules), candidates, removed)
  for at in candidates {
    if staying.has(at) { continue }

    // Two rules that aren't dead share a job unless they disagree.
    verdicts[at] = :redundant(staying.filter(other => agree(rules[at], rules[other])))
  }

  verdicts
}

// Calls a rule kept if it's neither dead nor covered.
fn verdict_on(matrix: Matrix, rules: [Rule], at: Size) -> Verdict {
  require at < rules.size

  if is_dead(matrix, rules[at]) { return :dead }
  if broadest_cover(rules, at) is some(broad) { :covered(broad) } else { :kept }
}
