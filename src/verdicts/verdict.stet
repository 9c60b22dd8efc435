// What can be said of one rule, and what the verdicts on a whole list have to add up to.
import ../exclusions { Rule, is_excluded, meets_all }
import ../matrix { Job, Matrix, is_job }

// A covered rule holds the position of the rule that covers it, and a redundant one those of the
// kept rules that share a job with it. All but the kept rules are needless, unless they're marked.
pub type Verdict = kept | dead | covered(Size) | redundant(List<Size>)

// Deleting every rule that isn't kept, all at once, brings no job back.
pub spec fn keeps_enough(matrix: Matrix, rules: [Rule], verdicts: [Verdict]) -> Bool {
  verdicts.size == rules.size and every job: Job {
    if is_job(matrix.axes, job) and is_excluded(job, rules) {
      any at in 0..rules.size { verdicts[at] is :kept and meets_all(job, rules[at]) }
    }
  }
}

// Deleting one more unmarked rule would, since each that's kept has a job that no other kept or
// marked rule matches.
pub spec fn keeps_no_more(
  matrix: Matrix,
  rules: [Rule],
  marks: [Bool],
  verdicts: [Verdict],
) -> Bool {
  verdicts.size == rules.size and marks.size == rules.size and every at, verdict in verdicts {
    if verdict is :kept and not marks[at] {
      any job: Job {
        is_job(matrix.axes, job) and every other, rule in rules {
          if verdicts[other] is :kept or marks[other] { meets_all(job, rule) == (other == at) }
        }
      }
    }
  }
}
