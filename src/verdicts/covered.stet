// Finds the rules that one broader rule covers.
import ../exclusions { Rule }

pub spec fn is_subset(fewer: Rule, more: Rule) -> Bool {
  every condition in fewer.conditions { more.conditions.has(condition) }
}

// Of two rules with the same conditions, only one covers the other: the marked one, or else the
// earlier. If each were reported, a maintainer could delete both.
pub spec fn covers(rules: [Rule], broad: Int, narrow: Int) -> Bool {
  0 <= broad < rules.size
    and 0 <= narrow < rules.size
    and is_subset(rules[broad], rules[narrow])
    and (not is_subset(rules[narrow], rules[broad])
      or (rules[broad].is_marked and not rules[narrow].is_marked)
      or (rules[broad].is_marked == rules[narrow].is_marked and broad < narrow))
}

fn has_all(more: Rule, fewer: Rule) -> Bool {
  claim result == is_subset(fewer, more)

  fewer.conditions.all(condition => more.conditions.has(condition))
}

// Finds a rule that covers this one and that nothing covers in turn, so that the report never
// points to a rule that it also calls covered.
pub fn broadest_cover(rules: [Rule], narrow: Size) -> Size? {
  require narrow < rules.size and not rules[narrow].is_marked
  claim if result is some(broad) { covers(rules, broad, narrow) }
  claim every other in 0..rules.size { not covers(rules, other, result else narrow) }

  var best = narrow
  for at, rule in rules {
    // The best so far is the rule itself, until one is found that covers it.
    invariant best == narrow or (best < at and covers(rules, best, narrow))

    // Covering is transitive, so a rule that was passed over can't cover a later best, and one pass
    // is enough.
    invariant every other in 0..at { not covers(rules, other, best) }

    if not has_all(rules[best], rule) { continue }
    wins_a_tie = (at < best or rule.is_marked) and not rules[best].is_marked
    if wins_a_tie or not has_all(rule, rules[best]) { best = at }
  }

  if best == narrow { none } else { best }
}
