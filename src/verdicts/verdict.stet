// What can be said of one rule, and what the verdicts on a whole list have to add up to.
import ../exclusions { Rule, is_excluded, is_matched }
import ../matrix { Job, Matrix, is_job }

// A rule stays if it's none of the others. A covered rule holds the position of the rule that
// covers it, and a redundant one those of the rules that stay and share a job with it.
pub type Verdict = stays | dead | covered(Size) | redundant(List<Size>)

// Only a dead rule can be marked and have a verdict against it. It's listed, but isn't deleted.
pub fn is_needless(rule: Rule, verdict: Verdict) -> Bool {
  verdict is not :stays and not rule.is_marked
}

// Deleting every rule that doesn't stay, all at once, brings no job back.
pub spec fn enough_stay(matrix: Matrix, rules: [Rule], verdicts: [Verdict]) -> Bool {
  verdicts.size == rules.size and every job: Job {
    if is_job(matrix.axes, job) and is_excluded(job, rules) {
      any at in 0..rules.size { verdicts[at] is :stays and is_matched(job, rules[at]) }
    }
  }
}

// Deleting one more unmarked rule would, since each that stays has a job that's matched by no other
// rule that stays or is marked.
pub spec fn no_more_stay(matrix: Matrix, rules: [Rule], verdicts: [Verdict]) -> Bool {
  verdicts.size == rules.size and every at, verdict in verdicts {
    if verdict is :stays and not rules[at].is_marked {
      any job: Job {
        is_job(matrix.axes, job) and every other, rule in rules {
          if verdicts[other] is :stays or rule.is_marked { is_matched(job, rule) == (other == at) }
        }
      }
    }
  }
}
