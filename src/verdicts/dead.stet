// Finds the rules that match no job.
import ../exclusions { Rule, matches_no_job }
import ../matrix { Matrix }
import ./overlap { adjust_to_share, agree }

// The jobs are a full product, so the conditions settle this without a search. No file can give an
// axis with no values, or a condition that's out of range. But Matrix and Rule allow both, and the
// claim is about all that they allow, so that it needs no promise from the code that reads files.
pub fn is_dead(matrix: Matrix, rule: Rule) -> Bool {
  claim result == matches_no_job(matrix, rule)

  is_in_range = rule.conditions.all(
    condition => matrix.axes.get(condition.axis) is some(axis)
      and condition.value < axis.values.size
  )
  if matrix.jobs.is_empty() or not is_in_range or not agree(rule, rule) { return true }

  proof adjust_to_share(matrix, matrix.jobs[0], rule, Rule { ..rule, conditions: [] })
  false
}
