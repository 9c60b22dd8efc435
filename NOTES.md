# Notes

## Open questions about the spec
- **Which rules can be dead?** A rule with an unknown axis or value is rejected, and every other
  combination of values is a job. So a rule is dead only if it asks for two values of one axis, or
  if some axis has no values. Both are allowed. A rule that's left over from a value that was since
  removed from its axis is rejected, and not called dead: it has to be fixed or deleted.
- **What format has the matrix?** The spec gives none, so it's the small text format in README.md,
  which keeps the comments that say why a rule is there. No CI system's own file is read.

## Rules that must always hold
1. The jobs that remain are exactly the full product, minus the jobs that at least one rule matches.
   Every other job is listed as removed, once.
2. A rule is called dead exactly when it matches no job.
3. A rule is called covered only if another rule, whose conditions are a subset of its own, matches
   every job that it does.
4. Deleting every rule that's called dead or covered brings no job back.
5. A rule that names an unknown axis or value is never saved.
6. My file changes only after I accept, and then has the rules that I was shown a report for.
7. A save never alters the axes, and never overwrites what somebody else saved while I was editing.
