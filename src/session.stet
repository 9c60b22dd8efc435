// The rounds of editing, reporting and asking that end in a save, or in none.
import exec
import file_changes { Snapshot }
import io
import user
import ./draft
import ./edit_copy { EditCopy }
import ./exclusions { Rule }
import ./matrix { Axis, Matrix, is_unambiguous }
import ./matrix_file { MatrixFile }
import ./needless
import ./question { Choice }
import ./report { Findings, Listing }
import ./rule_list

pub type Outcome = saved | not_accepted

pub type EditorError = not_set | failed(exec.ExitStatus) | draft_left(Path, exec.ExitStatus)

pub fn EditorError.message(self) -> Text {
  match self {
    :not_set => "set VISUAL or EDITOR to your editor"
    :failed(status) => "the editor {ending(status)}"
    :draft_left(path, status) => "the editor {ending(status)}, and what it saved is in {path}"
  }
}

fn ending(status: exec.ExitStatus) -> Text {
  match status {
    :exited(code) => "exited with code {code}"
    :killed(signal) => "was killed by signal {signal}"
    else => "couldn't run ({status})"
  }
}

// `snapshot` has the bytes that `file` was read from.
pub fn run(path: Path, snapshot: Snapshot, file: MatrixFile) -> Outcome {
  claim if succeeds { (result is :saved) == (save returned _) }

  // The editor is given the file's lines, and after that the last edit, which may be a deletion.
  claim before open_editor(_, shown, _) {
    if open_editor called {
      last review_and_ask(_, reviewed, _) returned :edit_again
        and reviewed == shown
        and last open_editor returned previous
        and (previous == shown
          or last needless.delete(longer, _) returned shorter
            and longer == previous
            and shorter == shown)
    } else {
      shown == file.exclusions
    }
  }

  var lines = copy file.exclusions
  outcome = edit_and_save(path, snapshot, file, edit lines) catch e {
    hand_back_edits(file, lines)
    fail e
  }

  if outcome is :not_accepted { hand_back_edits(file, lines) }
  outcome
}

// The edit's copy has them too, unless it was the copy that failed.
fn hand_back_edits(file: MatrixFile, lines: [Text]) {
  if lines != file.exclusions {
    io.print_error("Your edited exclusions were:\n{lines.join("\n")}")
  }
}

// However it ends, `lines` has the latest edit.
fn edit_and_save(
  path: Path,
  snapshot: Snapshot,
  file: MatrixFile,
  edit lines: List<Text>,
) -> Outcome {
  // An edit is on the disk before it's reported on, so no way of stopping the run can lose it.
  claim before review_and_ask(_, reviewed, _) {
    reviewed == file.exclusions
      or (last io.save_private(_, written) returned _ and written == as_output(reviewed))
  }

  // If a deletion was asked for, it has left exactly the same jobs, and every unmarked rule
  // matters.
  claim before review_and_ask(_, reviewed, _) {
    if last question.ask returned :delete {
      last needless.delete(longer, _) returned shorter
        and shorter == reviewed
        and needless.remove_the_same_jobs(file.axes, longer, shorter)
        and needless.unmarked_rules_matter(file.axes, shorter)
    }
  }

  claim before EditCopy.discard(_) { save returned _ }

  // This comes before any editing, so that a matrix too large for memory costs nobody their work.
  matrix = Matrix.new(file.axes)

  edit_copy = EditCopy.new()
  var findings = Findings { lines: [] }, choice = Choice.edit_again
  loop {
    // The choice is the answer to the last report, which was on these lines.
    invariant if open_editor called {
      last review_and_ask(expanded, reviewed, _) returned answer
        and answer == choice
        and reviewed == lines
        and expanded.axes == file.axes
        and last question.ask returned asked
        and asked == choice
    } else {
      choice is :edit_again and lines == old lines and question.ask never called
    }

    // Until there's been a deletion, they're as the editor left them.
    invariant if open_editor called {
      last user.any_editor returned :saved(edited)
        and last open_editor(_, shown, _) returned closed
        and closed == draft.exclusions_in(edited, shown)
        and (lines == closed
          or (choice is not :delete
            and last needless.delete(longer, _) returned shorter
            and longer == closed
            and shorter == lines))
    }

    invariant if choice is :accept {
      every line in lines { rule_list.is_valid(file.axes, line) }
    }

    invariant if choice is :delete {
      needless.can_go(matrix.axes, lines, findings.needless)
        and last report.review(_, listing, _) returned reviewed
        and listing.lines == lines
        and reviewed.findings.needless == findings.needless
    }

    match choice {
      :edit_again => {
        lines = open_editor(matrix.axes, lines, findings.lines)
        if lines != file.exclusions { edit_copy.write(lines) }
      }
      :delete => {
        proof needless.deleting_is_safe(matrix.axes, lines, findings.needless)

        // Even if this leaves the file's own lines, the copy shouldn't have the deleted rules.
        lines = needless.delete(lines, findings.needless)
        edit_copy.write(lines)
      }
      :accept => break
      :quit => return :not_accepted
    }

    choice = review_and_ask(matrix, lines, edit findings)
  }

  // Even unchanged rules are saved, since an earlier run's save may not have reached the disk.
  save(path, snapshot, file, lines)
  edit_copy.discard()
  :saved
}

// Returns the exclusions as the maintainer left them.
fn open_editor(axes: [Axis], shown: [Text], findings: [Text]) -> List<Text> {
  text = draft.compose(axes, shown, findings)
  match user.any_editor(text, io.temp_folder(), ".conf") {
    :saved(edited) => draft.exclusions_in(edited, shown)
    :no_editor => fail EditorError.not_set
    :failed(status) => fail EditorError.failed(status)
    :draft_left(path, status) => fail EditorError.draft_left(path, status)
  }
}

// All that's been printed is the whole report on these lines, and none of it was lost.
spec fn has_printed_report(matrix: Matrix, lines: [Text], rules: [Rule]) -> Bool {
  listing = Listing { lines, first_line: draft.first_exclusion_line(matrix.axes) }
  reviewed = report.review(matrix, listing, rules)
  io.printed() == as_output(reviewed.removed_jobs) + as_output(reviewed.findings.lines)
    and io.with_stdout never failed
}

// Leaves in `findings` what the editor should show if it's reopened, and what a deletion takes out.
fn review_and_ask(matrix: Matrix, lines: [Text], edit findings: Findings) -> Choice {
  proved require is_unambiguous(matrix.axes)

  // Accepting is offered only below the report, and whenever the rules can be read.
  claim before question.ask(choices) {
    if rule_list.read(matrix.axes, lines) returns rules {
      choices.has(:accept) and has_printed_report(matrix, lines, rules)
    } else {
      not choices.has(:accept)
    }
  }

  // Deleting is offered exactly when the rules can be read and an unmarked one doesn't matter.
  claim before question.ask(choices) {
    if rule_list.read(matrix.axes, lines) returns _ {
      choices.has(:delete) == not needless.unmarked_rules_matter(matrix.axes, lines)
    } else {
      not choices.has(:delete)
    }
  }

  claim if succeeds { last question.ask returned answer and answer == result }
  claim if succeeds and result is :accept {
    every line in lines { rule_list.is_valid(matrix.axes, line) }
  }

  claim if succeeds and result is :delete {
    needless.can_go(matrix.axes, lines, findings.needless)
      and not needless.unmarked_rules_matter(matrix.axes, lines)
      and last report.review(_, listed, _) returned made
      and listed.lines == lines
      and made.findings.needless == findings.needless
  }

  listing = Listing { lines, first_line: draft.first_exclusion_line(matrix.axes) }
  rules = rule_list.read(matrix.axes, lines) catch rejected {
    findings = Findings { lines: report.rejections(listing, rejected) }
    print_lines(findings.lines)
    return question.ask([:edit_again, :quit])
  }

  reviewed = report.review(matrix, listing, rules)
  findings = reviewed.findings
  print_lines(reviewed.removed_jobs)
  print_lines(findings.lines)
  if findings.needless.is_empty() { return question.ask([:accept, :edit_again, :quit]) }
  question.ask([:accept, :edit_again, :delete, :quit])
}

fn save(path: Path, snapshot: Snapshot, file: MatrixFile, lines: [Text]) {
  claim never uses files except [Snapshot.replace_if_unchanged]
  claim before Snapshot.replace_if_unchanged(seen, saved_to, bytes, _) {
    seen.bytes == snapshot.bytes and saved_to == path and bytes == file.with_exclusions(lines).bytes
  }

  claim if succeeds { Snapshot.replace_if_unchanged returned _ }

  snapshot.replace_if_unchanged(path, file.with_exclusions(lines))
}

pub spec fn as_output(lines: [Text]) -> [u8] { lines.flat_map(line => "{line}\n".bytes) }

pub fn print_lines(lines: [Text]) {
  claim if succeeds {
    io.printed() == as_output(lines) and io.with_stdout never failed
  }

  io.with_stdout(add => for line in lines { add("{line}\n") })
}
