# Exclusion Rule Editor

A *test matrix* lists the things that a team's tests have to cover, such as operating systems and
runtime versions. Each of those is an *axis*, and each way of picking one value from every axis is a
*job*. An *exclusion rule*, such as `os=windows, arch=arm64`, removes the jobs that you don't want.

Those rules pile up, and nobody knows which ones still matter. This program opens them in your
editor. When you close it, the program reports the jobs that they remove and the rules that you
could do without. Your file is saved only if you accept.

## Editing the rules
Build the program, and run it on a copy of the example. It opens the editor that $VISUAL names, or
else $EDITOR, so one of those has to be set.

    stet build -o tmp/exclusions
    cp example.matrix tmp/my.matrix
    tmp/exclusions tmp/my.matrix

The file has three axes, which make twelve jobs, and then three rules:

    os: linux, macos, windows
    node: 20, 22
    arch: x64, arm64

    [exclude]
    os=windows, arch=arm64  # no runners
    os=windows, arch=arm64, node=20
    os=macos, os=windows

The editor shows those rules below a list of the axes. Add this line at the end, and then save and
close the editor:

    os=macos, node=20

The program says where it's keeping a copy of your edit. Then it prints a report, with the editor's
line numbers, and asks what to do:

    Removed jobs: 4
      os=macos, node=20, arch=x64
      os=macos, node=20, arch=arm64
      os=windows, node=20, arch=arm64
      os=windows, node=22, arch=arm64
    Dead rules: 1
      line 11: os=macos, os=windows
    Covered rules: 1
      line 10: os=windows, arch=arm64, node=20
        covered by line 9: os=windows, arch=arm64
    Redundant rules: 0
    Remaining jobs: 8 of 12
    What next?
    > Accept and save
      Edit again
      Delete the needless rules
      Quit without saving

Press `d` and Enter to delete the rules on lines 10 and 11. A new report shows that the same four
jobs are removed. Press Enter to accept it. The program prints `Saved.`, and the file now ends with:

    [exclude]
    os=windows, arch=arm64  # no runners
    os=macos, node=20

"Edit again" would have reopened your edit, with the report from `Dead rules` on below it.

There are also two options, which edit nothing:

    tmp/exclusions tmp/my.matrix --jobs    # print the jobs that remain, for a CI script to run
    tmp/exclusions tmp/my.matrix --check   # fail if any rule is needless

## What the report means
- A *dead* rule matches no job, because it asks for two values of one axis.
- A *covered* rule has all the conditions of another rule, which already removes its jobs.
- A *redundant* rule isn't covered, but the other rules remove all of its jobs between them.
- A rule of any of those kinds is *needless*, unless you've *marked* it with the comment `# keep`.
  Needless rules are only advice, and can be accepted.
- A *rejected* rule is malformed, or names an axis or a value that the matrix doesn't have, such as
  one that has been taken out. Until you fix or delete it, the report has only the rejections, and
  you can't accept.

## What you can rely on
The compiler proves these for any file that isn't refused, and any edit:
- The jobs that remain are exactly those that no rule matches.
- A rule is called dead exactly when it matches no job. It's called covered only by a rule that asks
  for no more, and matches all of its jobs.
- Deleting the needless rules leaves exactly the same jobs, and never takes out a marked rule.
- Your file is saved only if your last answer was to accept, and with the rules that were reported
  on. That your keys pick the right answer is only tested.
- A rule with an unknown axis or value is never saved. That's checked after every edit, and the
  proof is that no save gets around the check.

It isn't proved that a good file opens, that a run finishes or has enough memory, or that accepting
does lead to a save. The options, the exit codes, the report's line numbers and what a crash does to
a save are only tested. The last two sections give all that's proved and all that's only tested.

## The matrix file
The file is always in the format above, and the program doesn't read any CI system's own file. Each
line above `[exclude]` is an axis and its values. Each line below is a rule, which removes the jobs
that meet all of its conditions. The rules may remove every job. A `#` at the start of a line, or
after a space, begins a comment.

A file is refused if it has no axes, if it lists an axis twice, or if an axis lists a value twice.

Every axis needs a value, or the file is refused. `color: #fff, #000` has none, since all that
follows its colon is a comment. If a value begins with `#`, put no space before it:

    color:#fff,#000

The file is also refused if an axis's first value begins with `[` and its last ends with `]`, as in
YAML's `os: [ubuntu, windows]` or `node: [20]`. Leave out the `[` and `]`. Other brackets are part
of a value, as in `pkg: app[gpu], app[cpu]`.

The whole matrix is expanded in memory, so a file is refused if its *full product*, which is all of
its jobs before the rules remove any, has more than 2,000,000 jobs.

## Redundant rules
With the dead and covered rules set aside, the rest are tried from the last line up. An unmarked
rule is redundant if each of its jobs is also matched by another that hasn't been set aside, and
then it's set aside too. Here the two rules above the last remove all of its jobs between them:

    os: linux, macos
    node: 20, 22
    arch: x64, arm64
    [exclude]
    os=macos, arch=x64
    node=20, arch=arm64  # no build
    os=macos, node=20  # old

The report lists it with the lines of all the rules that stay and share a job with it, as below.

## Checking in CI
`--check` prints the report from `Dead rules` on, with the file's own line numbers. It opens no
editor, reads no answer and writes no file. On the file above, it prints this and exits with 1:

    Dead rules: 0
    Covered rules: 0
    Redundant rules: 1
      line 7: os=macos, node=20
        also removed by lines 5, 6
    Remaining jobs: 4 of 8

## Deleting the needless rules
Deleting is offered only when a report lists a needless rule. It takes out just those rules' lines,
with any comment on them, and a new report follows. That counts as an edit, so nothing is saved
until you accept. On the file above, deleting and then accepting take out the last line, and the
same four jobs are removed.

## Marking a rule to keep
A rule is *marked* if the comment on its line is `keep`, or begins with `keep:`. Spaces around the
comment's text don't count. With this as its last line, the file above passes `--check`:

    os=macos, node=20  # keep: slow

`#keep` marks a rule too. `# Keep`, `# keeper` and `# keep this` don't, and nor does a comment on a
line of its own.

A marked rule removes its jobs like any other, but it's never needless. It isn't listed or counted
as covered or redundant, deleting leaves it alone, and it never makes deleting be offered. The other
rules are judged with every marked rule as one that stays, so it can be named in a "covered by" or
"also removed by" line. It covers an unmarked rule with the same conditions, even an earlier one.

A mark doesn't hide a mistake. A marked rule that matches no job is still listed as dead, though it
isn't deleted and doesn't fail `--check`. One that names an unknown axis or value is still rejected.

## Answering the question
Keys that you press before a menu appears are ignored, apart from Ctrl-C, which ends the run. That
goes by when the menu is sent to your terminal, which over a slow connection is before you see it.
At the menu, Esc quits, even if a letter follows at once.

With no terminal, the answer is read from a line of standard input, and the question is:

    What next? [a] Accept and save  [e] Edit again  [d] Delete the needless rules  [q] Quit without saving

## Copies and links
Until an edit is saved, a copy of it is kept in `exclusions-….txt`, in $TMPDIR or else /tmp. If you
quit, press Ctrl-C or lose the terminal, it's still there. No other run changes or removes it.

The matrix can be named through a symbolic link or a linked folder, and a save goes to the link's
target. But if $TMPDIR is set, a link inside that folder can't lead out of it: you get "access is
denied" and exit code 2. Name the target instead, as in `tmp/exclusions "$(realpath m)"`.

## Exit codes
The program exits with 0 if it saved, printed the jobs or passed the check. It exits with 1 if you
quit, if `--check` found a needless rule, or if either option met a rejected rule. It exits with 2
for any other trouble, such as a file that's refused, or giving both options.

## Time and memory
With a million jobs and 200 rules, a report or a check takes a second or two, even if the rules
overlap heavily. That needs about 250 MB with six axes, and 800 MB with twenty, and each further
axis needs more, even if it has one value.

The time grows with the jobs times the rules, so 10,000 rules on a million jobs take about half a
minute. It also grows with the square of the rules, since each is compared with every other. So
30,000 rules take 6 to 8 seconds, even on just 100 jobs.

## What's proved, in full
These hold for any file that isn't refused, and any edit. They don't say that a good file can be
opened, or that a run finishes or has enough memory. They also stop short of the command line: that
each option does its own job, prints nothing more and exits with the right code is only tested.

Reading:
- Each line above `[exclude]` that isn't blank or a comment gives one axis, with all of the values
  that come before any comment. No axis is there twice, and no axis has a value twice.
- No axis has its values in brackets.
- There are from 1 to 2,000,000 jobs before the rules are applied.
- Each line below `[exclude]` that isn't blank or a comment gives one rule, with just the conditions
  written on it.
- A rule is marked exactly when the comment on its line is `keep`, or begins with `keep:`.
- A rule is rejected exactly when one of its conditions doesn't name an axis and one of its values.

Jobs and rules:
- The jobs that remain are exactly the full product minus those that some rule matches. The removed
  jobs are exactly the rest, and neither list has a job twice.
- A rule is called dead exactly when it matches no job, whether it's marked or not.
- A marked rule is never called covered or redundant.
- A rule is called covered only by another whose conditions are a subset of its own, and which
  matches every job that it does. That other rule is neither dead nor covered.
- An unmarked rule that isn't dead is called covered if a marked one has the same conditions.
- The rules called redundant are exactly those that "Redundant rules" above describes. Each is
  listed with just the rules that stay and share a job with it, in order.

Deleting and checking, where a rule *matters* if deleting it alone would bring a job back:
- Deleting is offered exactly when no rule is rejected and some unmarked rule doesn't matter.
- A deletion happens only when it's chosen. It takes out just the lines of the needless rules in the
  last report, and keeps the others in order.
- It never takes out a marked rule. It leaves exactly the same jobs, and after it every unmarked
  rule matters.
- If its output can be written, `--check` passes exactly when no rule is rejected and every unmarked
  rule matters. Once the file has been read, it touches no file, runs no program and reads no input.

Printing:
- The report on an edit has the removed jobs and the dead, covered and redundant rules, with their
  counts, each "covered by" and "also removed by" line, and the number of jobs that remain. It has
  nothing else, and quotes each rule from its own line, with each tab as a space. The line numbers,
  and what `--check` prints, are only tested.
- If `--jobs` succeeds, its list has each remaining job once, and nothing else.

Saving:
- Accepting is offered only after the whole report has been written to standard output.
- A save happens only if your last answer was to accept, by the menu or by typing `a` or `accept`.
- The lines that are saved are the ones that were reported on. They're all that you left in the
  editor, except any that you then chose to delete and any that begin with the program's marker.
- That marker is `#|`, made longer if need be so that none of the lines that you already had begins
  with it.
- The file keeps its own bytes as far as `[exclude]`, which is added if it's missing. If you changed
  nothing, it keeps all of its bytes.
- A rule with an unknown axis or value is never saved. That's checked after every edit, and the
  proof is that no save gets around the check.
- The save goes to the file that was read, and first compares that file with the bytes that were
  read. The only other files that the program writes are the editor's draft and your edit's copy.
- Changed rules are written to that copy before they're reported on, and it's removed only after
  they've been saved. Keeping or removing a copy touches no file but the one with that copy's name.

## What's only tested
Whole sessions are compared with a plain model, on generated axes, rules, comments, marks and edits.
That and other tests cover what the proofs leave out:
- That a good file isn't refused, that a bad name is, and that accepting does lead to a save.
- That the editor is shown all of your lines, unaltered, and that a report's line numbers are the
  editor's.
- That `--jobs` chooses the list of jobs, and that standard output has nothing but it or the reports
  and rejections.
- That `--check` chooses the check, prints its findings with the file's own line numbers, fails on a
  refused file, and can't be given with `--jobs`.
- The time that a million jobs take, and that a matrix with too many is refused at once.
- The wording of rejections and errors, the exit codes, and printing the edits that weren't saved.
- That the copy of an edit is in the temporary folder, and outlives a run that's stopped.
- That a link leads to the matrix, even from a folder in /tmp.
- That each run's copy has a name of its own, so that other runs leave it alone, whether they come
  later or at the same time. The name has 64 random bits, and isn't checked against the folder.
- That the menu's labels and keys, and typed answers, pick the choices that they should. That keys
  pressed before the menu appears are ignored, and that nothing is saved after Esc.
- That a saved file reads back with the same axes and rules.
- That a save is all or nothing in a crash, and that the comparison refuses it if the file changed.
  Two runs of this tool take turns, but another program's write in the instant between the
  comparison and the save can be lost.
