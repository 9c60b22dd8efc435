# Reviews

## 2027-01-07, of aae857e
One bug, which stops a run with an error. I saw no wrong job or verdict, no panic, and no lost edit
beyond the gaps below.

### Bug: a matrix can't be opened through a link that leads out of the temporary folder
From the project's top, with the project anywhere but in /tmp, and TMPDIR unset:

    work=$(mktemp -d)
    ln -s "$PWD/example.matrix" "$work/m"
    tmp/main "$work/m" --jobs

**The right answer** is the example's ten jobs, and exit code 0. Editing should save to the link's
target. NOTES.md says "A save follows a symbolic link", with no exception, and the same link works
from a folder outside /tmp. A CI job that's checked out under /tmp could well have such a link.

**The program** prints no jobs and exits with 2, as it does with `--check` or with no option:

    Limits: denied a read of "…/m", since a symbolic link leads it out of its folder, to "…". To allow it, list the link itself in package.stet, …
    exclusions: "…/m": access is denied

The same happens if the link is a folder on the way to the file, or is in $TMPDIR and leads out of
it. If $TMPDIR is itself a link in /tmp to a folder elsewhere, no matrix can be edited.

### For the owner to decide
Each of these was seen. Most follow from a rule in README.md or NOTES.md.
- **Should a marked rule that's dead be reported?** `node=20, node=22  # keep` is listed and counted
  under `Dead rules`, while `--check` exits with 0. The ticket gives a marked rule no entry, and
  SPEC.md reports every dead rule. This is the open question in NOTES.md.
- **Should a comment that cuts a list of values short be refused?** `build: release #1, release #2`
  gives the one value `release`, so `--jobs` prints half of the jobs that were meant and exits with 0.
- **Should a no-break space count as a space around `keep`?** With one between `#` and `keep`, a
  rule looks marked but isn't. It's reported, and `d` deletes it.
- **Should a lone CR be refused?** It doesn't end a comment. With the bytes
  `os: linux, macos # ci\r[exclude]\ros=macos\r`, `--jobs` prints both jobs and exits with 0.
- **Should `n` pick "Delete the needless rules"?** In the menu, `n` for "no" and then Enter does,
  when that's offered. The next Enter saves the deletion.
- **Should it warn when something typed in the editor is dropped?** A new comment that
  begins with `#|`, or a change to the axes at the top, is dropped, and the run still says "Saved."
- **Should it say when nothing was changed?** If the editor's command returns at once, as one with a
  window may, the old rules are reported and accepting says "Saved." Later edits never reach the file.
- **Should accepting no changes leave the file alone?** It's replaced by the same bytes, which parts
  it from its other hard links.
- **Do lists of 100,000 rules matter?** README.md says that the time grows with the jobs times the
  rules, but it also grows with the square of the rules. With 100 jobs, `--check` took 0.4 s on
  10,000 rules and 42 s on 100,000. With 100,000 jobs and their `--jobs` output as the rules, it
  took 147 s. README.md's own figures held, though 200 rules of 17 conditions each took 4 s.

### What else was tried
- 4,000 random files against a separate model, through `--jobs`, `--check`, editing again, deleting
  and accepting. They had odd names and values, marks and near misses, ties, `#|` comments, CR LF
  and byte order marks. The reports, exit codes and saved bytes all agreed.
- Files that are empty, cut short, piped in or not UTF-8, and ones with control characters or a
  second `[exclude]`.
- Links, modes and owners, a file that's removed, replaced or changed during the edit, a report
  that's appended to its own matrix, and 30 races of four runs that accept at once.
- Editors that empty, remove or replace the draft, signals during an edit, closed streams, a full
  output, and odd values of TMPDIR.
- Vim in a real terminal, and 27 answers in each of the three menus.
- A million jobs in 1, 6 and 20 axes with 200 rules, and in 6 axes with 10,000.

I didn't try a crash during a save, or a run as a user without root's rights.

## 2027-01-07, of eb1d85b
A second look at the same code, where the review above didn't go. Two more bugs: one saves an edit
that the user meant to drop, and one garbles a quoted rule. The bug above is still there.

### Bug: Esc, `q` and Enter at the menu saves the edit
In tmux 3.3a with its default settings, from the project's top, with an "editor" that deletes every
rule:

    cp example.matrix tmp/m
    VISUAL="sed -i '/^os=/d'" tmp/main tmp/m

When the menu is showing, press Esc, then `q` a fifth of a second later, and then Enter.

**The right answer** is "Nothing was saved.", exit code 1 and an unchanged file. NOTES.md says that
Esc means quit, that `q` and then Enter picks quit, and that "My file changes only after I accept".
Esc alone does quit, and so do `q` and Enter without it.

**The program** picks "Accept and save", prints "Saved." and exits with 0. All three rules are gone
from the file, and there's no copy of them.

Without tmux, it happens if `q` follows Esc within 30 ms (at 60 ms it quits), or at any pace if the
keys are pressed while the report is being worked out. I saw that with 0.3 s between the keys, on a
million jobs and 2,000 rules, which take about 4 s. Enter alone is ignored during that wait.

### Bug: a tab in a good rule is shown as U+FFFD

    printf 'os: linux, macos\nnode: 20, 22\n[exclude]\nos=macos\nos=macos,\tnode=20\n' > tmp/m
    tmp/main tmp/m --check

**The right answer** quotes line 5 with its tab, or with a space for it. The rule is a good one, as
the tab is read as a space, and README.md says that a report "quotes each rule from its own line".

**The program** prints `line 5: os=macos,�node=20`, as if the file were damaged. The reopened editor
shows the same. The verdict is right, and the file isn't harmed.

### For the owner to decide
Each of these was seen.
- **Should keys that are pressed before the menu appears count?** A space and Enter, or the shell
  command `cd` and Enter, typed during a slow report, accept and save with the report unread.
- **Should a matrix that's too large be refused?** With 30 axes of `on, off`, `--check` took 10 GB
  in five seconds and printed nothing, so I stopped it. Ten million jobs took 5 s and 2 GB.
- **Should the editor open with an empty line to type on?** With no rules yet, or with findings below
  them, the last line is a comment. Vim's defaults carry that on, so `Go` and `node=22` gives
  `#node=22`, which is saved and removes no job.
- **Should a list in YAML's style be refused?** `os: [a, b]` gives the jobs `os=[a` and `os=b]`, and
  `--jobs` exits with 0.
- **Should deleting take the comment above a rule too?** `# no runners yet` on a line of its own
  stays when the rule below it goes, and then seems to be about the next rule.
- **Should piped answers that aren't offered end the run?** If a rule is rejected, `yes a | …` is
  asked again without end, and printed 11 MB in two seconds.

### What else was tried
- A crash or a failure during a save: 1,422 runs of edit, delete and accept, each with a kill, an
  interrupt, a hang-up or an error (I/O, full disk, denied) at one system call. The file always had
  the old rules or the new ones, no run falsely said "Saved.", and no reported edit was lost. A kill
  or an error can leave a stray file beside the matrix, and a late error can exit with 2 though the
  new rules are in place.
- The ticket's "same answers as now, as fast", against 9b24599: `--check` agreed on 1,500 small lists
  and 9 large ones with no marks, and was no slower. Deleting kept the jobs of all the large ones.
- Ctrl-Z, `bg` and `fg` in Vim and at the question, a closed terminal, signals at the menu, tiny and
  resized windows, pastes, `ed`, Vim's `:cq`, and redirected streams in a terminal.
- File names that are long, odd or not UTF-8, `..` after a link, a link or a folder that's swapped
  during the edit, extended attributes, odd umasks, and few file descriptors.
- Merge conflict markers, UTF-16, Unicode look-alikes, and one matrix appended to another.

I didn't try a real power cut, or a run as a user without root's rights.
