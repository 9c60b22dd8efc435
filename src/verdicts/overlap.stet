// Whether two rules share a job, which their conditions settle without a search.
import ../exclusions { Condition, matches_no_job, meets_all }
import ../matrix { Job, Matrix, is_job }

pub spec fn share_a_job(matrix: Matrix, one: [Condition], other: [Condition]) -> Bool {
  any job: Job {
    is_job(matrix.axes, job) and meets_all(job, one) and meets_all(job, other)
  }
}

pub spec fn never_clash(one: [Condition], other: [Condition]) -> Bool {
  every mine in one {
    every theirs in other { mine.axis != theirs.axis or mine.value == theirs.value }
  }
}

// Whether the two never ask for different values of one axis.
pub fn agree(one: [Condition], other: [Condition]) -> Bool {
  claim result == never_clash(one, other)

  one.all(mine => other.all(theirs => mine.axis != theirs.axis or mine.value == theirs.value))
}

// The job, with the values that the rule asks for in place of its own.
spec fn adjusted(job: [Int], rule: [Condition]) -> [Int] {
  claim result.size == job.size
  claim every axis, value in result {
    (any condition in rule { condition.axis == axis and condition.value == value })
      or (value == job[axis] and every condition in rule { condition.axis != axis })
  }

  range_list(0, job.size).map(axis => {
    if rule.find_where(condition => condition.axis == axis) is some(at) {
      Int(rule[at].value)
    } else {
      job[axis]
    }
  })
}

pub spec fn is_in_matrix(matrix: Matrix, rule: [Condition]) -> Bool {
  every condition in rule {
    condition.axis < matrix.axes.size and condition.value < matrix.axes[condition.axis].values.size
  }
}

// A job of one rule can be adjusted to match another as well, unless the two clash.
pub proof fn adjust_to_share(matrix: Matrix, job: Job, one: [Condition], other: [Condition]) {
  require is_job(matrix.axes, job) and meets_all(job, other)
  require is_in_matrix(matrix, one) and never_clash(one, one) and never_clash(one, other)
  claim share_a_job(matrix, one, other)

  shared = adjusted(job, one)
  prove is_job(matrix.axes, shared)
  prove meets_all(shared, one)
  prove meets_all(shared, other)
}

pub proof fn live_rules_share_unless_they_clash(
  matrix: Matrix,
  one: [Condition],
  other: [Condition],
) {
  require not matches_no_job(matrix, one) and not matches_no_job(matrix, other)
  claim share_a_job(matrix, one, other) == never_clash(one, other)

  prove every job: Job {
    if is_job(matrix.axes, job) and meets_all(job, other) and never_clash(one, other) {
      share_a_job(matrix, one, other)
    }
  } by {
    adjust_to_share(matrix, job, one, other)
  }
}
