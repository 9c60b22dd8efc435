# Exclusion Rule Editor

Opens a test matrix's exclusion rules in your editor, below a list of its axes. When the editor
closes, it reports the jobs that the rules remove, the dead rules, which match no job, and the rules
that a broader one already covers. You then accept, edit again or quit. Only accepting saves.

    stet build -o tmp/exclusions
    tmp/exclusions example.matrix           # edit in $VISUAL, or else $EDITOR
    tmp/exclusions example.matrix --jobs    # print the jobs that remain, and edit nothing

It exits with 0 if it saved or printed the jobs, with 1 if you quit or `--jobs` met a rejected rule,
and with 2 for any other trouble.

## The matrix file
This is example.matrix:

    os: linux, macos, windows
    node: 20, 22
    arch: x64, arm64

    [exclude]
    os=windows, arch=arm64  # no runners
    os=windows, arch=arm64, node=20
    os=macos, os=windows

Each line above `[exclude]` is an axis and its values. Each line below is a rule, which removes the
jobs that meet all of its conditions. A `#` at the start of a line, or after a space, begins a
comment. The report on that file, with the editor's line numbers, is:

    Removed jobs: 2
      os=windows, node=20, arch=arm64
      os=windows, node=22, arch=arm64
    Dead rules: 1
      line 11: os=macos, os=windows
    Covered rules: 1
      line 10: os=windows, arch=arm64, node=20
        covered by line 9: os=windows, arch=arm64
    Remaining jobs: 10 of 12

The whole matrix is expanded in memory. A million jobs and 200 rules take about a second and 200 MB.

## What's proved
For any axes and rules, once they've been read from their text:
- The jobs that remain are exactly the full product minus those that a rule matches. The removed
  jobs are exactly the rest, and neither list has a job twice.
- A rule is judged dead exactly when it matches no job.
- A rule is judged covered only by another whose conditions are a subset of its own, and which
  matches every job that it does. That other rule is neither dead nor covered.
- Deleting all the dead and covered rules at once brings no job back.

For any run:
- Exclusions are saved only if your last answer was to accept those same lines, and each axis and
  value that they name is known. That's checked after every edit, and the proof is that no save gets
  around the check. Apart from that save and the editor's draft, the program writes no file.

## What's only tested
- Reading the file and splitting a rule into its conditions, and that good rules aren't rejected.
- The printed report, which is compared with a plain model on generated rules, and `--jobs`.
- The text in the editor, and turning your keys into an answer.
- That a save writes the accepted lines, leaves the axes as they were, is all or nothing in a crash,
  and is refused if the file changed meanwhile.
