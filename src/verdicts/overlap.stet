// Whether two rules share a job, which their conditions settle without a search.
import ../exclusions { Condition, Rule, is_matched, matches_no_job }
import ../matrix { Job, Matrix, is_job }

pub spec fn share_a_job(matrix: Matrix, one: Rule, other: Rule) -> Bool {
  any job: Job {
    is_job(matrix.axes, job) and is_matched(job, one) and is_matched(job, other)
  }
}

pub spec fn never_clash(one: Rule, other: Rule) -> Bool {
  every mine in one.conditions {
    every theirs in other.conditions { mine.axis != theirs.axis or mine.value == theirs.value }
  }
}

// Whether the two never ask for different values of one axis.
pub fn agree(one: Rule, other: Rule) -> Bool {
  claim result == never_clash(one, other)

  one.conditions.all(
    mine => other.conditions.all(theirs => mine.axis != theirs.axis or mine.value == theirs.value)
  )
}

// The job, with the values that the conditions ask for in place of its own.
spec fn adjusted(job: [Int], conditions: [Condition]) -> [Int] {
  claim result.size == job.size
  claim every axis, value in result {
    (any condition in conditions { condition.axis == axis and condition.value == value })
      or (value == job[axis] and every condition in conditions { condition.axis != axis })
  }

  range_list(0, job.size).map(axis => {
    if conditions.find_where(condition => condition.axis == axis) is some(at) {
      Int(conditions[at].value)
    } else {
      job[axis]
    }
  })
}

pub spec fn is_in_matrix(matrix: Matrix, rule: Rule) -> Bool {
  every condition in rule.conditions {
    condition.axis < matrix.axes.size and condition.value < matrix.axes[condition.axis].values.size
  }
}

// A job of one rule can be adjusted to match another as well, unless the two clash.
pub proof fn adjust_to_share(matrix: Matrix, job: Job, one: Rule, other: Rule) {
  require is_job(matrix.axes, job) and is_matched(job, other)
  require is_in_matrix(matrix, one) and never_clash(one, one) and never_clash(one, other)
  claim share_a_job(matrix, one, other)

  shared = adjusted(job, one.conditions)
  prove is_job(matrix.axes, shared)
  prove is_matched(shared, one)
  prove is_matched(shared, other)
}

pub proof fn live_rules_share_unless_they_clash(matrix: Matrix, one: Rule, other: Rule) {
  require not matches_no_job(matrix, one) and not matches_no_job(matrix, other)
  claim share_a_job(matrix, one, other) == never_clash(one, other)

  prove every job: Job {
    if is_job(matrix.axes, job) and is_matched(job, other) and never_clash(one, other) {
      share_a_job(matrix, one, other)
    }
  } by {
    adjust_to_share(matrix, job, one, other)
  }
}
