// Finds the rules that one broader rule covers.
import ../exclusions { Condition, Rule }

pub spec fn is_subset(fewer: Rule, more: Rule) -> Bool {
  every condition in fewer.conditions { more.conditions.has(condition) }
}

// Of two rules with the same conditions, only one covers the other: the marked one, or else the
// earlier. If each were reported, a maintainer could delete both.
pub spec fn covers(rules: [Rule], broad: Int, narrow: Int) -> Bool {
  0 <= broad < rules.size
    and 0 <= narrow < rules.size
    and is_subset(rules[broad], rules[narrow])
    and (not is_subset(rules[narrow], rules[broad])
      or (rules[broad].is_marked and not rules[narrow].is_marked)
      or (rules[broad].is_marked == rules[narrow].is_marked and broad < narrow))
}

fn has_all(more: [Condition], fewer: [Condition]) -> Bool {
  claim result == every condition in fewer { more.has(condition) }

  fewer.all(condition => more.has(condition))
}

// Finds a rule that covers this one and that nothing covers in turn, so that the report never
// points to a rule that it also calls covered.
pub fn broadest_cover(rules: [Rule], narrow: Size) -> Size? {
  require narrow < rules.size and not rules[narrow].is_marked
  claim if result is some(broad) { covers(rules, broad, narrow) }
  claim every other in 0..rules.size { not covers(rules, other, result else narrow) }

  // This loop runs for every pair of rules. Holding the best one's conditions in `fewest`, and
  // testing for an exact repeat before a subset, each make it a little faster.
  var best = narrow, fewest: [Condition] = rules[narrow].conditions
  for at, rule in rules {
    // The best so far is the rule itself, until one is found that covers it.
    invariant best == narrow or (best < at and covers(rules, best, narrow))
    invariant fewest == rules[best].conditions

    // Covering is transitive, so a rule that was passed over can't cover a later best, and one pass
    // is enough.
    invariant every other in 0..at { not covers(rules, other, best) }

    if not has_all(fewest, rule.conditions) { continue }
    wins_a_tie = (at < best or rule.is_marked) and not rules[best].is_marked
    if wins_a_tie or (rule.conditions != fewest and not has_all(rule.conditions, fewest)) {
      best = at
      fewest = rule.conditions
    }
  }

  if best == narrow { none } else { best }
}
