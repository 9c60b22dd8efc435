# Exclusion Rule Editor

Opens a test matrix's exclusion rules in your editor, below a list of its axes. When the editor
closes, it reports the jobs that the rules remove, the dead rules, which match no job, and the rules
that a broader one already covers. You then accept, edit again or quit. Only accepting saves.

    stet build -o tmp/exclusions
    tmp/exclusions example.matrix           # edit in $VISUAL, or else $EDITOR
    tmp/exclusions example.matrix --jobs    # print the jobs that remain, and edit nothing

It exits with 0 if it saved or printed the jobs, with 1 if you quit or `--jobs` met a rejected rule,
and with 2 for any other trouble.

Until an edit is saved, a copy of it is kept in `exclusions-….txt`, in $TMPDIR or else /tmp. If you
quit, press Ctrl-C or lose the terminal, it's still there. No other run changes or removes it.

## The matrix file
This is example.matrix:

    os: linux, macos, windows
    node: 20, 22
    arch: x64, arm64

    [exclude]
    os=windows, arch=arm64  # no runners
    os=windows, arch=arm64, node=20
    os=macos, os=windows

Each line above `[exclude]` is an axis and its values. Each line below is a rule, which removes the
jobs that meet all of its conditions. A `#` at the start of a line, or after a space, begins a
comment. The report on that file, with the editor's line numbers, is:

    Removed jobs: 2
      os=windows, node=20, arch=arm64
      os=windows, node=22, arch=arm64
    Dead rules: 1
      line 11: os=macos, os=windows
    Covered rules: 1
      line 10: os=windows, arch=arm64, node=20
        covered by line 9: os=windows, arch=arm64
    Remaining jobs: 10 of 12

Every axis needs a value, or the file is refused. `color: #fff, #000` has none, since all that
follows its colon is a comment. If a value begins with `#`, put no space before it:

    color:#fff,#000

The whole matrix is expanded in memory. A million jobs and 200 rules take about a second and 200 MB.
The time grows with the jobs times the rules, so with 10,000 rules that's about a minute.

## What's proved
These hold for any file and any edit. None of them says that a run finishes, or has enough memory.

Reading:
- Each line above `[exclude]` that isn't blank or a comment gives one axis, with all of its values,
  and no axis or value is there twice. The exclusions are all of the lines below.
- A file that isn't refused has at least one job before its rules are applied.
- Each exclusion that isn't blank or a comment gives one rule, with just the conditions in it.
- A line is rejected exactly when one of its conditions isn't a known axis with a value of its own.

Jobs and verdicts:
- The jobs that remain are exactly the full product minus those that some line matches. The removed
  jobs are exactly the rest, and neither list has a job twice.
- A rule is judged dead exactly when it matches no job.
- A rule is judged covered only by another whose conditions are a subset of its own, and which
  matches every job that it does. That other rule is neither dead nor covered.
- Deleting all the dead and covered rules at once brings no job back.

Printing:
- The report has those removed jobs, dead rules and covered rules, with their counts and each
  "covered by" line, and nothing else. Each rule is quoted from the line that it was read from.
- If `--jobs` succeeds, it has printed each remaining job once, and nothing else.

Saving:
- Accepting is offered only after the whole report on those lines has gone to standard output, with
  no failure to write it.
- A save happens only if your last answer was to accept, by the menu or by typing `a` or `accept`.
- It has the lines that were reported on, which are all that the editor was closed with, apart from
  those with the program's marker. The marker is `#|`, or something longer that begins with it, and
  is never on a line that you were given to edit.
- Above them are the file's own bytes as far as `[exclude]`, which is added if it's missing. If the
  editor gave back the same lines, the save has the file's own bytes throughout.
- Each axis and value in the saved rules is known. That's checked after every edit, and the proof is
  that no save gets around the check.
- The save goes to the file that was read, by a call that first compares the file with the bytes that
  were read. Apart from that save, the editor's draft and the copy of your edit, the program writes
  no file.
- Changed rules are written to that copy before they're reported on, and it's removed only after
  they've been saved. Keeping or removing a copy touches no file but the one with that copy's name.

## What's only tested
Whole sessions are compared with a plain model, on generated axes, rules, comments and edits. That
and other tests cover what the proofs leave out:
- That a good file isn't refused, that a bad name is, and that accepting does lead to a save.
- That the editor is shown all of your lines, unaltered, and that a report's line numbers are the
  editor's.
- That `--jobs` chooses the list of jobs, and that standard output has nothing but it or the reports
  and rejections.
- The wording of rejections and errors, the exit codes, and printing the edits that weren't saved.
- That the copy of an edit is in the temporary folder, and outlives a run that's stopped.
- That each run's copy has a name of its own, so that other runs leave it alone, whether they come
  later or at the same time. The name has 64 random bits, and isn't checked against the folder.
- That the menu's labels and keys pick the choices that they should.
- That a saved file reads back with the same axes and rules.
- That a save is all or nothing in a crash, and that the comparison refuses it if the file changed.
  Two runs of this tool take turns, but another program's write in the instant between the
  comparison and the save can be lost.
