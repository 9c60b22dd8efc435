# Reviews

## 2027-01-07, of aae857e
One bug, which stops a run with an error. I saw no wrong job or verdict, no panic, and no lost edit
beyond the gaps below.

### Bug: a matrix can't be opened through a link that leads out of the temporary folder
From the project's top, with the project anywhere but in /tmp, and TMPDIR unset:

    work=$(mktemp -d)
    ln -s "$PWD/example.matrix" "$work/m"
    tmp/main "$work/m" --jobs

**The right answer** is the example's ten jobs, and exit code 0. Editing should save to the link's
target. NOTES.md says "A save follows a symbolic link", with no exception, and the same link works
from a folder outside /tmp. A CI job that's checked out under /tmp could well have such a link.

**The program** prints no jobs and exits with 2, as it does with `--check` or with no option:

    Limits: denied a read of "…/m", since a symbolic link leads it out of its folder, to "…". To allow it, list the link itself in package.stet, …
    exclusions: "…/m": access is denied

The same happens if the link is a folder on the way to the file, or is in $TMPDIR and leads out of
it. If $TMPDIR is itself a link in /tmp to a folder elsewhere, no matrix can be edited.

### For the owner to decide
Each of these was seen. Most follow from a rule in README.md or NOTES.md.
- **Should a marked rule that's dead be reported?** `node=20, node=22  # keep` is listed and counted
  under `Dead rules`, while `--check` exits with 0. The ticket gives a marked rule no entry, and
  SPEC.md reports every dead rule. This is the open question in NOTES.md.
- **Should a comment that cuts a list of values short be refused?** `build: release #1, release #2`
  gives the one value `release`, so `--jobs` prints half of the jobs that were meant and exits with 0.
- **Should a no-break space count as a space around `keep`?** With one between `#` and `keep`, a
  rule looks marked but isn't. It's reported, and `d` deletes it.
- **Should a lone CR be refused?** It doesn't end a comment. With the bytes
  `os: linux, macos # ci\r[exclude]\ros=macos\r`, `--jobs` prints both jobs and exits with 0.
- **Should `n` pick "Delete the needless rules"?** In the menu, `n` for "no" and then Enter does,
  when that's offered. The next Enter saves the deletion.
- **Should it warn when something typed in the editor is dropped?** A new comment that
  begins with `#|`, or a change to the axes at the top, is dropped, and the run still says "Saved."
- **Should it say when nothing was changed?** If the editor's command returns at once, as one with a
  window may, the old rules are reported and accepting says "Saved." Later edits never reach the file.
- **Should accepting no changes leave the file alone?** It's replaced by the same bytes, which parts
  it from its other hard links.
- **Do lists of 100,000 rules matter?** README.md says that the time grows with the jobs times the
  rules, but it also grows with the square of the rules. With 100 jobs, `--check` took 0.4 s on
  10,000 rules and 42 s on 100,000. With 100,000 jobs and their `--jobs` output as the rules, it
  took 147 s. README.md's own figures held, though 200 rules of 17 conditions each took 4 s.

### What else was tried
- 4,000 random files against a separate model, through `--jobs`, `--check`, editing again, deleting
  and accepting. They had odd names and values, marks and near misses, ties, `#|` comments, CR LF
  and byte order marks. The reports, exit codes and saved bytes all agreed.
- Files that are empty, cut short, piped in or not UTF-8, and ones with control characters or a
  second `[exclude]`.
- Links, modes and owners, a file that's removed, replaced or changed during the edit, a report
  that's appended to its own matrix, and 30 races of four runs that accept at once.
- Editors that empty, remove or replace the draft, signals during an edit, closed streams, a full
  output, and odd values of TMPDIR.
- Vim in a real terminal, and 27 answers in each of the three menus.
- A million jobs in 1, 6 and 20 axes with 200 rules, and in 6 axes with 10,000.

I didn't try a crash during a save, or a run as a user without root's rights.
