// Gives each rule its verdict. dead.stet, covered.stet and redundant.stet each find one kind.
import ../exclusions { Rule, are_removed, is_excluded, is_matched, matches_no_job }
import ../lists { is_rising }
import ../matrix { Job, Matrix, is_job }
import ./covered { broadest_cover, covers, is_subset }
import ./dead { is_dead }
import ./overlap { live_rules_share_unless_they_clash, never_clash, share_a_job }
import ./redundant { a_staying_rule_matches, finds_the_redundant, with_redundant }
import ./verdict { Verdict, enough_stay, no_more_stay }

// Gives a verdict on each rule, in order. A dead rule isn't also called covered, and neither is
// called redundant.
pub fn judge(matrix: Matrix, rules: [Rule], removed: [Job]) -> List<Verdict> {
  proved require are_removed(matrix, rules, removed)
  claim result.size == rules.size
  claim every at, verdict in result { (verdict is :dead) == matches_no_job(matrix, rules[at]) }

  // A marked rule is never called covered or redundant.
  claim every at, verdict in result { not rules[at].is_marked or verdict is :stays | :dead }

  // A covered rule names another, which is neither dead nor covered, asks for no more, and matches
  // all of its jobs.
  claim every at, verdict in result {
    if verdict is :covered(broad) {
      broad != at
        and broad < rules.size
        and result[broad] is :stays | :redundant(_)
        and is_subset(rules[broad], rules[at])
        and every job: Job {
          if is_matched(job, rules[at]) { is_matched(job, rules[broad]) }
        }
    }
  }

  // No unmarked rule that could be called covered is missed.
  claim every at, verdict in result {
    if verdict is :stays | :redundant(_) {
      rules[at].is_marked or every other in 0..rules.size { not covers(rules, other, at) }
    }
  }

  claim finds_the_redundant(removed, rules, result)

  // A redundant rule names each rule that stays and shares a job with it, in order, and no other.
  claim every at, verdict in result {
    if verdict is :redundant(sharers) {
      is_rising(sharers) and every other: Size {
        sharers.has(other)
          == (other < rules.size
            and result[other] is :stays
            and share_a_job(matrix, rules[at], rules[other]))
      }
    }
  }

  claim enough_stay(matrix, rules, result)
  claim no_more_stay(matrix, rules, result)

  verdicts = with_redundant(rules, dead_and_covered(matrix, rules), removed)
  prove every at, one in rules {
    every other, another in rules {
      if verdicts[at] is not :dead and verdicts[other] is not :dead {
        share_a_job(matrix, one, another) == never_clash(one, another)
      }
    }
  } by {
    live_rules_share_unless_they_clash(matrix, one, another)
  }

  prove every job: Job {
    if is_job(matrix.axes, job) and is_excluded(job, rules) {
      any at in 0..rules.size { verdicts[at] is :stays and is_matched(job, rules[at]) }
    }
  } by {
    a_staying_rule_matches(job, removed, rules, verdicts)
  }

  verdicts
}

// A rule that's neither stays, for now.
fn dead_and_covered(matrix: Matrix, rules: [Rule]) -> List<Verdict> {
  claim enough_stay(matrix, rules, result)
  claim every at, verdict in result {
    (verdict is :dead) == matches_no_job(matrix, rules[at]) and match verdict {
      :stays => rules[at].is_marked or every other in 0..rules.size { not covers(rules, other, at) }
      :dead => true
      :covered(broad) =>
        not rules[at].is_marked and covers(rules, broad, at) and result[broad] is :stays
      :redundant(_) => false
    }
  }

  List.filled_by(rules.size, at => verdict_on(matrix, rules, at))
}

fn verdict_on(matrix: Matrix, rules: [Rule], at: Size) -> Verdict {
  require at < rules.size

  if is_dead(matrix, rules[at]) { return :dead }
  if rules[at].is_marked { return :stays }
  if broadest_cover(rules, at) is some(broad) { :covered(broad) } else { :stays }
}
