// Exclusion rules, and the jobs that they remove.
import ./matrix { Job, Matrix, has_no_repeats, is_job }

// Asks for one value on one axis. Both are positions in the matrix's lists.
pub data Condition { axis: Size, value: Size }

// A rule matches the jobs that meet all of its conditions.
pub data Rule {
  conditions: List<Condition>,
  is_marked: Bool,  // Its comment is # keep.
  place: Size,      // The position of its line among the exclusions.
}

pub spec fn meets_all(job: [Int], conditions: [Condition]) -> Bool {
  every condition in conditions {
    condition.axis < job.size and job[condition.axis] == condition.value
  }
}

pub spec fn is_matched(job: [Int], rule: Rule) -> Bool { meets_all(job, rule.conditions) }

pub spec fn is_excluded(job: [Int], rules: [Rule]) -> Bool {
  any rule in rules { is_matched(job, rule) }
}

pub spec fn matches_no_job(matrix: Matrix, rule: Rule) -> Bool {
  every job: Job { not (is_job(matrix.axes, job) and is_matched(job, rule)) }
}

pub fn matches(conditions: [Condition], job: [Int]) -> Bool {
  claim result == meets_all(job, conditions)

  conditions.all(condition => job.get(condition.axis) == condition.value)
}

// Just each rule's conditions, sorted for a pass over the jobs. Neighboring jobs differ in their
// last axes, so a rule then fails at the same condition for long stretches, which makes a pass
// several times faster.
pub fn in_axis_order(rules: [Rule]) -> List<List<Condition>> {
  claim result.size == rules.size
  claim every at, rule in rules {
    every job: Job { meets_all(job, result[at]) == is_matched(job, rule) }
  }

  rules.map(rule => rule.conditions.sorted_by(condition => condition.axis))
}

pub spec fn are_removed(matrix: Matrix, rules: [Rule], jobs: [Job]) -> Bool {
  every job: Job {
    jobs.has(job) == (is_job(matrix.axes, job) and is_excluded(job, rules))
  }
}

// Both lists are in the matrix's order.
pub data Selection { remaining: List<Job>, removed: List<Job> }

pub fn select_jobs(matrix: Matrix, rules: [Rule]) -> Selection {
  claim every job: Job {
    result.remaining.has(job) == (is_job(matrix.axes, job) and not is_excluded(job, rules))
  }

  claim every job: Job {
    result.removed.has(job) == (is_job(matrix.axes, job) and is_excluded(job, rules))
  }

  claim has_no_repeats(result.remaining) and has_no_repeats(result.removed)

  ordered = in_axis_order(rules)
  var remaining = List<Job>(), removed = List<Job>()
  for at, job in matrix.jobs {
    invariant every done: Job {
      remaining.has(done) == (matrix.jobs[..at].has(done) and not is_excluded(done, rules))
    }

    invariant every done: Job {
      removed.has(done) == (matrix.jobs[..at].has(done) and is_excluded(done, rules))
    }

    if ordered.any(conditions => matches(conditions, job)) {
      removed.push(job)
    } else {
      remaining.push(job)
    }
  }

  Selection { remaining, removed }
}
