// Finds the rules that one broader rule covers.
import ../exclusions { Condition, Rule }

pub spec fn is_subset(fewer: [Condition], more: [Condition]) -> Bool {
  every condition in fewer { more.has(condition) }
}

// Of two rules with the same conditions, only one covers the other: the marked one, or else the
// earlier. If each were reported, a maintainer could delete both.
pub spec fn covers(rules: [Rule], marks: [Bool], broad: Int, narrow: Int) -> Bool {
  marks.size == rules.size
    and 0 <= broad < rules.size
    and 0 <= narrow < rules.size
    and is_subset(rules[broad], rules[narrow])
    and (not is_subset(rules[narrow], rules[broad])
      or (marks[broad] and not marks[narrow])
      or (marks[broad] == marks[narrow] and broad < narrow))
}

fn has_all(more: [Condition], fewer: [Condition]) -> Bool {
  claim result == is_subset(fewer, more)

  fewer.all(condition => more.has(condition))
}

// Finds a rule that covers this one and that nothing covers in turn, so that the report never
// points to a rule that it also calls covered.
pub fn broadest_cover(rules: [Rule], marks: [Bool], narrow: Size) -> Size? {
  require narrow < rules.size and marks.size == rules.size and not marks[narrow]
  claim if result is some(broad) { covers(rules, marks, broad, narrow) }
  claim every other in 0..rules.size { not covers(rules, marks, other, result else narrow) }

  var best = narrow
  for at, rule in rules {
    // The best so far is the rule itself, until one is found that covers it.
    invariant best == narrow or (best < at and covers(rules, marks, best, narrow))

    // Covering is transitive, so a rule that was passed over can't cover a later best, and one pass
    // is enough.
    invariant every other in 0..at { not covers(rules, marks, other, best) }

    if not has_all(rules[best], rule) { continue }
    wins_a_tie = (at < best or marks[at]) and not marks[best]
    if wins_a_tie or not has_all(rule, rules[best]) { best = at }
  }

  if best == narrow { none } else { best }
}
