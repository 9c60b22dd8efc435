// Exclusion rules, and what they do to a matrix.
import ./matrix { Job, Matrix, has_no_repeats, is_job }
import ./redundancy

// Asks for one value on one axis. Both are positions in the matrix's lists.
pub data Condition { axis: Size, value: Size }

// A rule matches the jobs that meet all of its conditions.
pub type Rule = List<Condition>

pub spec fn meets_all(job: [Int], rule: [Condition]) -> Bool {
  every condition in rule {
    condition.axis < job.size and job[condition.axis] == condition.value
  }
}

pub spec fn is_excluded(job: [Int], rules: [Rule]) -> Bool {
  any rule in rules { meets_all(job, rule) }
}

pub fn matches(rule: [Condition], job: [Int]) -> Bool {
  claim result == meets_all(job, rule)

  rule.all(condition => job.get(condition.axis) == condition.value)
}

// Sorts each rule's conditions, for a pass over the jobs. Neighboring jobs differ in their last
// axes, so a rule then fails at the same condition for long stretches, which makes a pass several
// times faster.
fn in_axis_order(rules: [Rule]) -> List<Rule> {
  claim result.size == rules.size
  claim every at, rule in rules {
    every job: Job { meets_all(job, result[at]) == meets_all(job, rule) }
  }

  rules.map(rule => rule.sorted_by(condition => condition.axis))
}

// Both lists are in the matrix's order.
pub data Selection { remaining: List<Job>, removed: List<Job> }

pub fn select_jobs(matrix: Matrix, rules: [Rule]) -> Selection {
  claim every job: Job {
    result.remaining.has(job) == (is_job(matrix.axes, job) and not is_excluded(job, rules))
  }

  claim every job: Job {
    result.removed.has(job) == (is_job(matrix.axes, job) and is_excluded(job, rules))
  }

  claim has_no_repeats(result.remaining) and has_no_repeats(result.removed)

  ordered = in_axis_order(rules)
  var remaining = List<Job>(), removed = List<Job>()
  for at, job in matrix.jobs {
    invariant every done: Job {
      remaining.has(done) == (matrix.jobs[..at].has(done) and not is_excluded(done, rules))
    }

    invariant every done: Job {
      removed.has(done) == (matrix.jobs[..at].has(done) and is_excluded(done, rules))
    }

    if ordered.any(rule => matches(rule, job)) { removed.push(job) } else { remaining.push(job) }
  }

  Selection { remaining, removed }
}

// A covered rule holds the position of the rule that covers it, and a redundant one those of the
// kept rules that share a job with it. All but the kept rules are needless, unless they're marked.
pub type Verdict = kept | dead | covered(Size) | redundant(List<Size>)

pub spec fn is_rising(places: [Int]) -> Bool {
  every later in 0..places.size {
    every earlier in 0..later { places[earlier] < places[later] }
  }
}

pub spec fn is_subset(fewer: [Condition], more: [Condition]) -> Bool {
  every condition in fewer { more.has(condition) }
}

// Of two rules with the same conditions, only one covers the other: the marked one, or else the
// earlier. If each were reported, a maintainer could delete both.
pub spec fn covers(rules: [Rule], marks: [Bool], broad: Int, narrow: Int) -> Bool {
  marks.size == rules.size
    and 0 <= broad < rules.size
    and 0 <= narrow < rules.size
    and is_subset(rules[broad], rules[narrow])
    and (not is_subset(rules[narrow], rules[broad])
      or (marks[broad] and not marks[narrow])
      or (marks[broad] == marks[narrow] and broad < narrow))
}

fn has_all(more: [Condition], fewer: [Condition]) -> Bool {
  claim result == is_subset(fewer, more)

  fewer.all(condition => more.has(condition))
}

// Finds a rule that covers this one and that nothing covers in turn, so that the report never
// points to a rule that it also calls covered.
fn broadest_cover(rules: [Rule], marks: [Bool], narrow: Size) -> Size? {
  require narrow < rules.size and marks.size == rules.size and not marks[narrow]
  claim if result is some(broad) { covers(rules, marks, broad, narrow) }
  claim every other in 0..rules.size { not covers(rules, marks, other, result else narrow) }

  var best = narrow
  for at, rule in rules {
    // The best so far is the rule itself, until one is found that covers it.
    invariant best == narrow or (best < at and covers(rules, marks, best, narrow))

    // Covering is transitive, so a rule that was passed over can't cover a later best, and one pass
    // is enough.
    invariant every other in 0..at { not covers(rules, marks, other, best) }

    if not has_all(rules[best], rule) { continue }
    wins_a_tie = (at < best or marks[at]) and not marks[best]
    if wins_a_tie or not has_all(rule, rules[best]) { best = at }
  }

  if best == narrow { none } else { best }
}

pub spec fn matches_no_job(matrix: Matrix, rule: [Condition]) -> Bool {
  every job: Job { not (is_job(matrix.axes, job) and meets_all(job, rule)) }
}

spec fn never_clash(one: [Condition], other: [Condition]) -> Bool {
  every mine in one {
    every theirs in other { mine.axis != theirs.axis or mine.value == theirs.value }
  }
}

// The job, with the values that the rule asks for in place of its own.
spec fn adjusted(job: [Int], rule: [Condition]) -> [Int] {
  claim result.size == job.size
  claim every axis, value in result {
    (any condition in rule { condition.axis == axis and condition.value == value })
      or (value == job[axis] and every condition in rule { condition.axis != axis })
  }

  range_list(0, job.size).map(axis => {
    if rule.find_where(condition => condition.axis == axis) is some(at) {
      Int(rule[at].value)
    } else {
      job[axis]
    }
  })
}

spec fn is_in_matrix(matrix: Matrix, rule: [Condition]) -> Bool {
  every condition in rule {
    condition.axis < matrix.axes.size and condition.value < matrix.axes[condition.axis].values.size
  }
}

// A job of one rule can be adjusted to match another as well, unless the two clash.
proof fn adjust_to_share(matrix: Matrix, job: Job, one: [Condition], other: [Condition]) {
  require is_job(matrix.axes, job) and meets_all(job, other)
  require is_in_matrix(matrix, one) and never_clash(one, one) and never_clash(one, other)
  claim share_a_job(matrix, one, other)

  shared = adjusted(job, one)
  prove is_job(matrix.axes, shared)
  prove meets_all(shared, one)
  prove meets_all(shared, other)
}

proof fn live_rules_share_unless_they_clash(matrix: Matrix, one: [Condition], other: [Condition]) {
  require not matches_no_job(matrix, one) and not matches_no_job(matrix, other)
  claim share_a_job(matrix, one, other) == never_clash(one, other)

  prove every job: Job {
    if is_job(matrix.axes, job) and meets_all(job, other) and never_clash(one, other) {
      share_a_job(matrix, one, other)
    }
  } by {
    adjust_to_share(matrix, job, one, other)
  }
}

// Whether the two never ask for different values of one axis.
fn agree(one: [Condition], other: [Condition]) -> Bool {
  claim result == never_clash(one, other)

  one.all(mine => other.all(theirs => mine.axis != theirs.axis or mine.value == theirs.value))
}

// The jobs are a full product, so the conditions settle this without a search.
fn is_dead(matrix: Matrix, rule: [Condition]) -> Bool {
  claim result == matches_no_job(matrix, rule)

  is_in_range = rule.all(
    condition => matrix.axes.get(condition.axis) is some(axis)
      and condition.value < axis.values.size
  )
  if matrix.jobs.is_empty() or not is_in_range or not agree(rule, rule) { return true }

  proof adjust_to_share(matrix, matrix.jobs[0], rule, [])
  false
}

pub spec fn share_a_job(matrix: Matrix, one: [Condition], other: [Condition]) -> Bool {
  any job: Job {
    is_job(matrix.axes, job) and meets_all(job, one) and meets_all(job, other)
  }
}

// Whether another rule matches the job, and hasn't been set aside when this one's turn comes. The
// turns go from the last rule to the first.
spec fn has_stand_in(job: [Int], rules: [Rule], verdicts: [Verdict], at: Int) -> Bool {
  any other, rule in rules {
    meets_all(job, rule)
      and other < verdicts.size
      and ((other != at and verdicts[other] is :kept)
        or (other < at and verdicts[other] is :redundant(_)))
  }
}

// Of the rules that aren't dead or covered, just the unmarked ones with a stand-in for each job are
// redundant.
spec fn finds_the_redundant(
  jobs: [Job],
  rules: [Rule],
  marks: [Bool],
  verdicts: [Verdict],
) -> Bool {
  verdicts.size == rules.size and marks.size == rules.size and every at, verdict in verdicts {
    if verdict is :kept | :redundant(_) {
      (verdict is :redundant(_))
        == (not marks[at] and every job in jobs {
          if meets_all(job, rules[at]) { has_stand_in(job, rules, verdicts, at) }
        })
    }
  }
}

// Deleting every rule that isn't kept, all at once, brings no job back.
pub spec fn keeps_enough(matrix: Matrix, rules: [Rule], verdicts: [Verdict]) -> Bool {
  verdicts.size == rules.size and every job: Job {
    if is_job(matrix.axes, job) and is_excluded(job, rules) {
      any at in 0..rules.size { verdicts[at] is :kept and meets_all(job, rules[at]) }
    }
  }
}

// Deleting one more unmarked rule would, since each that's kept has a job that no other kept or
// marked rule matches.
pub spec fn keeps_no_more(
  matrix: Matrix,
  rules: [Rule],
  marks: [Bool],
  verdicts: [Verdict],
) -> Bool {
  verdicts.size == rules.size and marks.size == rules.size and every at, verdict in verdicts {
    if verdict is :kept and not marks[at] {
      any job: Job {
        is_job(matrix.axes, job) and every other, rule in rules {
          if verdicts[other] is :kept or marks[other] { meets_all(job, rule) == (other == at) }
        }
      }
    }
  }
}

pub spec fn are_removed(matrix: Matrix, rules: [Rule], jobs: [Job]) -> Bool {
  every job: Job {
    jobs.has(job) == (is_job(matrix.axes, job) and is_excluded(job, rules))
  }
}

// Gives a verdict on each rule, in order. A dead rule isn't also called covered, and neither is
// called redundant. `marks` says which rules are marked to keep.
pub fn judge(matrix: Matrix, rules: [Rule], marks: [Bool], removed: [Job]) -> List<Verdict> {
  require marks.size == rules.size
  proved require are_removed(matrix, rules, removed)
  claim result.size == rules.size
  claim every at, verdict in result { (verdict is :dead) == matches_no_job(matrix, rules[at]) }

  // A marked rule is never called covered or redundant.
  claim every at, verdict in result { not marks[at] or verdict is :kept | :dead }

  // A covered rule names another, which is neither dead nor covered, asks for no more, and matches
  // all of its jobs.
  claim every at, verdict in result {
    if verdict is :covered(broad) {
      broad != at
        and broad < rules.size
        and result[broad] is :kept | :redundant(_)
        and is_subset(rules[broad], rules[at])
        and every job: Job {
          if meets_all(job, rules[at]) { meets_all(job, rules[broad]) }
        }
    }
  }

  // No unmarked rule that could be called covered is missed.
  claim every at, verdict in result {
    if verdict is :kept | :redundant(_) {
      marks[at] or every other in 0..rules.size { not covers(rules, marks, other, at) }
    }
  }

  claim finds_the_redundant(removed, rules, marks, result)

  // A redundant rule names each kept rule that shares a job with it, in order, and no other.
  claim every at, verdict in result {
    if verdict is :redundant(sharers) {
      is_rising(sharers) and every other: Size {
        sharers.has(other)
          == (other < rules.size
            and result[other] is :kept
            and share_a_job(matrix, rules[at], rules[other]))
      }
    }
  }

  claim keeps_enough(matrix, rules, result)
  claim keeps_no_more(matrix, rules, marks, result)

  verdicts = with_redundant(rules, marks, dead_and_covered(matrix, rules, marks), removed)
  prove every at, one in rules {
    every other, another in rules {
      if verdicts[at] is not :dead and verdicts[other] is not :dead {
        share_a_job(matrix, one, another) == never_clash(one, another)
      }
    }
  } by {
    live_rules_share_unless_they_clash(matrix, one, another)
  }

  prove every job: Job {
    if is_job(matrix.axes, job) and is_excluded(job, rules) {
      any at in 0..rules.size { verdicts[at] is :kept and meets_all(job, rules[at]) }
    }
  } by {
    a_kept_rule_matches(job, removed, rules, marks, verdicts)
  }

  verdicts
}

// The first rule to match the job is either kept, or has a stand-in that is.
proof fn a_kept_rule_matches(
  job: Job,
  jobs: [Job],
  rules: [Rule],
  marks: [Bool],
  verdicts: [Verdict],
) {
  require finds_the_redundant(jobs, rules, marks, verdicts) and jobs.has(job)
  require any at, rule in rules {
    verdicts[at] is :kept | :redundant(_) and meets_all(job, rule)
  }

  claim any at in 0..rules.size { verdicts[at] is :kept and meets_all(job, rules[at]) }
}

// Changes :kept to :redundant wherever the other rules make it so.
fn with_redundant(rules: [Rule], marks: [Bool], earlier: [Verdict], jobs: [Job]) -> List<Verdict> {
  require earlier.size == rules.size and marks.size == rules.size
  proved require every verdict in earlier { verdict is not :redundant(_) }
  claim finds_the_redundant(jobs, rules, marks, result)
  claim every at, verdict in earlier {
    if verdict is :kept { result[at] is :kept | :redundant(_) } else { result[at] == verdict }
  }

  claim every at, verdict in result {
    if verdict is :redundant(sharers) {
      is_rising(sharers) and every other: Size {
        sharers.has(other)
          == (other < rules.size
            and result[other] is :kept
            and never_clash(rules[at], rules[other]))
      }
    }
  }

  candidates = List.filled_by(rules.size, at => Size(at)).filter(at => earlier[at] is :kept)
  prove every at: Size {
    candidates.has(at) == (at < rules.size and earlier[at] is :kept)
  }

  ordered = in_axis_order(rules)
  staying = redundancy.staying_rules(ordered, marks, candidates, jobs)
  verdicts = List.filled_by(rules.size, at => {
    if earlier[at] is not :kept or staying.has(at) { return earlier[at] }
    Verdict.redundant(agreeing(rules, staying, rules[at]))
  })

  prove every at, verdict in verdicts { (verdict is :kept) == staying.has(at) }
  prove every at, verdict in verdicts { (verdict is :kept | :redundant(_)) == candidates.has(at) }
  prove every at in 0..rules.size {
    every job in jobs {
      has_stand_in(job, rules, verdicts, at)
        == redundancy.has_other_rule(job, ordered, at, candidates, staying)
    }
  }

  verdicts
}

// Two rules that aren't dead share a job exactly when they agree.
fn agreeing(rules: [Rule], among: [Size], rule: [Condition]) -> List<Size> {
  proved require is_rising(among) and every at in among { at < rules.size }
  claim is_rising(result)
  claim every at: Size {
    result.has(at) == (among.has(at) and never_clash(rule, rules[at]))
  }

  among.filter(at => agree(rule, rules[at]))
}

// Calls a rule kept if it's neither.
fn dead_and_covered(matrix: Matrix, rules: [Rule], marks: [Bool]) -> List<Verdict> {
  require marks.size == rules.size
  claim keeps_enough(matrix, rules, result)
  claim every at, verdict in result {
    (verdict is :dead) == matches_no_job(matrix, rules[at]) and match verdict {
      :kept => marks[at] or every other in 0..rules.size { not covers(rules, marks, other, at) }
      :dead => true
      :covered(broad) =>
        not marks[at] and covers(rules, marks, broad, at) and result[broad] is :kept
      :redundant(_) => false
    }
  }

  List.filled_by(rules.size, at => verdict_on(matrix, rules, marks, at))
}

fn verdict_on(matrix: Matrix, rules: [Rule], marks: [Bool], at: Size) -> Verdict {
  require at < rules.size and marks.size == rules.size

  if is_dead(matrix, rules[at]) { return :dead }
  if marks[at] { return :kept }
  if broadest_cover(rules, marks, at) is some(broad) { :covered(broad) } else { :kept }
}
