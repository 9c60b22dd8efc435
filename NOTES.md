# Notes

## Open questions about the spec
None.

## Rules that must always hold
1. The jobs that remain are exactly the full product, minus the jobs that at least one rule matches.
   Every other job is listed as removed, once.
2. A rule is called dead exactly when it matches no job, even if it's marked.
3. A rule is called covered only if another rule, whose conditions are a subset of its own, matches
   every job that it does.
4. Deleting all the needless rules at once never takes out a marked rule, and leaves exactly the
   same jobs. After it, every unmarked rule matters: deleting any one would bring a job back.
5. A rule that names an unknown axis or value is never saved, even if it's marked.
6. My file changes only after I accept, and then has the rules that I was shown a report for. At the
   menu, that takes an Enter that I press after the menu has appeared, and never after Esc.
7. A save never alters the axes, and is refused if somebody else changed the file while I was
   editing. There's no lock against other programs, so that has the limit which README.md gives.
8. Once the report on an edit has begun, no way of ending the run loses that edit, and no other run
   changes or removes its copy.
9. A file that isn't refused has from 1 to 2,000,000 jobs before its rules are applied.
10. `--check` exits with 0 exactly when nothing is refused or rejected, and every unmarked rule
    matters.

## Other rules
Reading the file:
- Names and values are compared exactly, apart from spaces around them. They can't be empty or have
  a comma or a control character, and an axis's name can't have `=` or `:`.
- A byte order mark is dropped only at the start of the file, and not from a name or a value below.
- A file is refused before the editor opens or any rule is read. Its first bad axis is named, and
  only if there's none is it refused for its size. A bad rule doesn't stop the editor from opening.
- If a bad axis has no values, or has them in brackets, that's what is said, even if it also repeats
  an axis or has a bad value. If it has no values and has a comment, the message says how a comment
  begins.

Reports:
- Of unmarked rules with the same conditions, the first covers the later ones. A dead rule is never
  also called covered.
- A "covered by" line names a rule that no other is broader than, which may be a redundant one.
- A report's line numbers are those that the editor would reopen with. They differ from the ones
  that it closed with if the program's own lines were deleted, or a rule was typed above or below
  them.
- Rejections are shown in the reopened editor, as a report's findings are. `--jobs` and `--check`
  print them on standard error, and print nothing else.
- Wherever a rule or a part of one is quoted, each tab is shown as one space, and any other control
  character as U+FFFD. My own lines keep their tabs, in the editor and in the file.

The question:
- The menu starts on "Accept and save" whenever that's offered, and shows what Enter will choose.
  A choice's initial and then Enter picks it. Typing filters the menu, so `c` or `s` accept too,
  and `d` picks "Edit again" when deleting isn't offered.
- Each menu appears once no key has been pressed for a tenth of a second, so a key that's held down
  delays it.
- A terminal sends Alt and a key as Esc and that key, so at the menu those quit too. Esc doesn't
  quit if what follows at once makes it another key, as `[A` or `OA` makes it Up, or inside a paste.
- At the question, Ctrl-C and the end of the input mean quit. During a report, Ctrl-C ends the run
  at once.
- With no terminal, an answer is a choice's initial, or `accept`, `edit`, `delete` or `quit`, and
  can be typed ahead. One that isn't offered is asked again.

Saving, and edits that aren't saved:
- Changed exclusions are saved with CR LF if the axes have it. Bytes from the editor that aren't
  UTF-8 become U+FFFD, even in a comment.
- A save keeps the file's mode, but other hard links keep the old rules.
- A link can't lead out of a folder in /tmp that's named like the program's own files there,
  `tmp-*-*-*-*` or `exclusions-*.txt`.
- If the editor exits with an error, nothing is saved, and any draft that it wrote is named.
- After a quit or a failure, the last edit is printed on standard error.
- The copy of an edit is named on standard error each time it's written, and only its owner can read
  it. If it can't be written, the run fails. Later runs don't open it.
- A deletion is written to that copy even if it leaves the file's own lines.
