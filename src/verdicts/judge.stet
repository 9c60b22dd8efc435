// Gives each rule its verdict. dead.stet, covered.stet and redundant.stet each find one kind.
import ../exclusions { Rule, are_removed, is_excluded, matches_no_job, meets_all }
import ../lists { is_rising }
import ../matrix { Job, Matrix, is_job }
import ./covered { broadest_cover, covers, is_subset }
import ./dead { is_dead }
import ./overlap { live_rules_share_unless_they_clash, never_clash, share_a_job }
import ./redundant { a_kept_rule_matches, finds_the_redundant, with_redundant }
import ./verdict { Verdict, keeps_enough, keeps_no_more }

// Gives a verdict on each rule, in order. A dead rule isn't also called covered, and neither is
// called redundant. `marks` says which rules are marked to keep.
pub fn judge(matrix: Matrix, rules: [Rule], marks: [Bool], removed: [Job]) -> List<Verdict> {
  require marks.size == rules.size
  proved require are_removed(matrix, rules, removed)
  claim result.size == rules.size
  claim every at, verdict in result { (verdict is :dead) == matches_no_job(matrix, rules[at]) }

  // A marked rule is never called covered or redundant.
  claim every at, verdict in result { not marks[at] or verdict is :kept | :dead }

  // A covered rule names another, which is neither dead nor covered, asks for no more, and matches
  // all of its jobs.
  claim every at, verdict in result {
    if verdict is :covered(broad) {
      broad != at
        and broad < rules.size
        and result[broad] is :kept | :redundant(_)
        and is_subset(rules[broad], rules[at])
        and every job: Job {
          if meets_all(job, rules[at]) { meets_all(job, rules[broad]) }
        }
    }
  }

  // No unmarked rule that could be called covered is missed.
  claim every at, verdict in result {
    if verdict is :kept | :redundant(_) {
      marks[at] or every other in 0..rules.size { not covers(rules, marks, other, at) }
    }
  }

  claim finds_the_redundant(removed, rules, marks, result)

  // A redundant rule names each kept rule that shares a job with it, in order, and no other.
  claim every at, verdict in result {
    if verdict is :redundant(sharers) {
      is_rising(sharers) and every other: Size {
        sharers.has(other)
          == (other < rules.size
            and result[other] is :kept
            and share_a_job(matrix, rules[at], rules[other]))
      }
    }
  }

  claim keeps_enough(matrix, rules, result)
  claim keeps_no_more(matrix, rules, marks, result)

  verdicts = with_redundant(rules, marks, dead_and_covered(matrix, rules, marks), removed)
  prove every at, one in rules {
    every other, another in rules {
      if verdicts[at] is not :dead and verdicts[other] is not :dead {
        share_a_job(matrix, one, another) == never_clash(one, another)
      }
    }
  } by {
    live_rules_share_unless_they_clash(matrix, one, another)
  }

  prove every job: Job {
    if is_job(matrix.axes, job) and is_excluded(job, rules) {
      any at in 0..rules.size { verdicts[at] is :kept and meets_all(job, rules[at]) }
    }
  } by {
    a_kept_rule_matches(job, removed, rules, marks, verdicts)
  }

  verdicts
}

// Calls a rule kept if it's neither.
fn dead_and_covered(matrix: Matrix, rules: [Rule], marks: [Bool]) -> List<Verdict> {
  require marks.size == rules.size
  claim keeps_enough(matrix, rules, result)
  claim every at, verdict in result {
    (verdict is :dead) == matches_no_job(matrix, rules[at]) and match verdict {
      :kept => marks[at] or every other in 0..rules.size { not covers(rules, marks, other, at) }
      :dead => true
      :covered(broad) =>
        not marks[at] and covers(rules, marks, broad, at) and result[broad] is :kept
      :redundant(_) => false
    }
  }

  List.filled_by(rules.size, at => verdict_on(matrix, rules, marks, at))
}

fn verdict_on(matrix: Matrix, rules: [Rule], marks: [Bool], at: Size) -> Verdict {
  require at < rules.size and marks.size == rules.size

  if is_dead(matrix, rules[at]) { return :dead }
  if marks[at] { return :kept }
  if broadest_cover(rules, marks, at) is some(broad) { :covered(broad) } else { :kept }
}
