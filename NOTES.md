# Notes

## Open questions about the spec
None.

## Rules that must always hold
1. The jobs that remain are exactly the full product, minus the jobs that at least one rule matches.
   Every other job is listed as removed, once.
2. A rule is called dead exactly when it matches no job, even if it's marked.
3. A rule is called covered only if another rule, whose conditions are a subset of its own, matches
   every job that it does.
4. Deleting all the needless rules (the unmarked ones that are dead, covered or redundant) at once
   never takes out a marked rule, and leaves exactly the same jobs.
5. A rule that names an unknown axis or value is never saved, even if it's marked.
6. My file changes only after I accept, and then has the rules that I was shown a report for.
7. A save never alters the axes, and is refused if somebody else changed the file while I was
   editing. There's no lock against other programs, so that has the limit which README.md gives.
8. Once the report on an edit has begun, no way of ending the run loses that edit.
9. A file that isn't refused has from 1 to 2,000,000 jobs before its rules are applied.
10. A run never changes or removes the copy of an edit that another run kept.
11. Once the needless rules are deleted, every unmarked rule matters: deleting any one of them would
    bring a job back.
12. `--check` exits with 0 exactly when nothing is refused or rejected, and every unmarked rule
    matters.
13. At the menu, my file is saved only by an Enter that I press after the menu has appeared, and
    never after Esc.

## Other rules
- The matrix is always in README.md's text format. No CI system's own file is read, and a CI script
  gets its jobs from `--jobs`.
- A rule that's left over from a value that was removed from its axis is rejected, and not called
  dead: it has to be fixed or deleted. So a rule is dead only if it asks for two values of one axis.
- A rule is marked if the comment on its own line, less the spaces around its text, is `keep` or
  begins with `keep:`. In `os=macos#keep` no comment begins, so that's a value and not a mark.
- A marked rule is never needless, and is never called covered or redundant. It stays wherever it is
  in the list, and can be named in a "covered by" or "also removed by" line. A mark doesn't stop a
  rule from being rejected.
- Of rules with the same conditions, all the unmarked ones are called covered if one is marked, and
  otherwise only the later ones. A dead rule is never also called covered. Needless rules are only
  advice, and can be accepted.
- With the dead and covered rules set aside, the other unmarked ones are tried from the last line
  up. One is redundant, and is set aside too, if each of its jobs is matched by another that isn't
  set aside. The report names every rule that stays and shares a job with it.
- A "covered by" line names a rule that no other is broader than, whether it's marked or not. It may
  name a redundant rule.
- "Delete the needless rules" is offered only below a report that lists one. It takes out just those
  rules' lines, and counts as an edit: it's reported on, and saved like any other, with the line
  endings given below. It's kept in the copy even if it leaves the file's own lines.
- `--check` opens no editor, reads no answer and writes no file. It treats a bad file or a rejected
  rule as `--jobs` does, and the two can't be given together.
- Names and values are compared exactly, apart from spaces around them. They can't be empty or have
  a comma or a control character, and an axis's name can't have `=` or `:`.
- A byte order mark is dropped only at the start of the file, and not from a name or a value below.
- A file with no axes, with an axis that has no values or has them in brackets, or with an axis or a
  value listed twice, is refused before the editor opens or any rule is read. A bad rule in the file
  isn't, so that it can be mended. An axis with one value is good, and so are rules that remove
  every job.
- The first bad line is named. If it has no values, or has them in brackets, that's what is said,
  even if it also repeats an axis or has a bad value. If it has no values and has a comment, the
  message says how a comment begins.
- A bad axis is named before a matrix is refused for its size, and that comes before any rule is
  rejected.
- While any rule is rejected, only the rejections are reported, and accepting isn't offered.
- The editor reopens with the last edit, and with the last findings below it. The program's own
  lines begin with a marker, and every line that does is dropped, even a newly typed one. The marker
  is `#|`, with more bars if any of the exclusions already begins with that.
- A report's line numbers are those that the editor would reopen with. They differ from the ones
  that it closed with if the program's own lines were deleted, or a rule was typed above or below
  them. `--check` gives the file's own.
- Wherever a rule or a part of one is quoted, each tab is shown as one space, and any other control
  character as U+FFFD. My own lines keep their tabs, in the editor and in the file.
- Bytes from the editor that aren't UTF-8 become U+FFFD, even in a comment that's saved.
- A save follows a symbolic link and keeps the file's mode, but other hard links keep the old rules.
- A link can't lead out of a folder in /tmp that's named like the program's own files there,
  `tmp-*-*-*-*` or `exclusions-*.txt`, just as it can't lead out of $TMPDIR.
- Changed exclusions are saved with CR LF if the axes have it, and `[exclude]` is added if it's
  missing. Accepting with no changes saves the same bytes.
- The menu starts on "Accept and save" whenever that's offered, and shows what Enter will choose.
  A choice's initial and then Enter picks it. Typing filters the menu, so `c` or `s` accept too,
  and `d` picks "Edit again" when deleting isn't offered.
- Each menu appears once no key has been pressed for a tenth of a second, so a key that's held down
  delays it. Answers that are read as plain lines can still be typed ahead.
- A terminal sends Alt and a key as Esc and that key, so at the menu those quit too. Esc doesn't
  quit if what follows at once makes it another key, as `[A` or `OA` makes it Up, or inside a paste.
- At the question, Esc, Ctrl-C and the end of the input mean quit. During a report, Ctrl-C ends the
  run at once. With no terminal, the answer is read from a line of standard input: `a`, `e`, `d` or
  `q`, or `accept`, `edit`, `delete` or `quit`. One that isn't offered is asked again.
- If the editor exits with an error, nothing is saved, and any draft that it wrote is named.
- After a quit or a failure, the last edit is printed on standard error.
- The copy of an edit is named on standard error each time it's written, and only its owner can read
  it. If it can't be written, the run fails. Later runs don't open it.
