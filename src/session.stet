// The rounds of editing, reporting and asking that end in a save, or in none.
import exec
import file_changes { Snapshot }
import io
import user
import ./draft
import ./edit_copy { EditCopy }
import ./exclusions { Rule }
import ./matrix { Axis, Matrix, is_unambiguous }
import ./matrix_file { MatrixFile }
import ./needless
import ./question { Choice }
import ./report { Listing, Report }
import ./rule_list

pub type Outcome = saved | not_accepted

pub type EditorError = not_set | failed(exec.ExitStatus) | draft_left(Path, exec.ExitStatus)

pub fn EditorError.message(self) -> Text {
  match self {
    :not_set => "set VISUAL or EDITOR to your editor"
    :failed(status) => "the editor {ending(status)}"
    :draft_left(path, status) => "the editor {ending(status)}, and what it saved is in {path}"
  }
}

fn ending(status: exec.ExitStatus) -> Text {
  match status {
    :exited(code) => "exited with code {code}"
    :killed(signal) => "was killed by signal {signal}"
    else => "couldn't run ({status})"
  }
}

// An answer to the question, with what it takes to carry it out. The feedback is the findings or
// the rejections, which the editor shows below the rules.
type Answer = accept | edit_again(feedback: List<Text>) | delete(places: List<Size>) | quit

spec fn is_choice(answer: Answer, choice: Choice) -> Bool {
  match answer {
    :accept => choice is :accept
    :edit_again(_) => choice is :edit_again
    :delete(_) => choice is :delete
    :quit => choice is :quit
  }
}

// `snapshot` has the bytes that `file` was read from.
pub fn run(path: Path, snapshot: Snapshot, file: MatrixFile) -> Outcome {
  claim if succeeds { (result is :saved) == (save returned _) }

  // The editor is given the file's lines, and after that the last edit, which may be a deletion.
  claim before open_editor(_, shown, _) {
    if open_editor called {
      last review_and_ask(_, reviewed) returned :edit_again(_)
        and reviewed == shown
        and are_latest_edit(shown)
    } else {
      shown == file.exclusions
    }
  }

  var lines = copy file.exclusions
  outcome = edit_and_save(path, snapshot, file, edit lines) catch e {
    hand_back_edits(file, lines)
    fail e
  }

  if outcome is :not_accepted { hand_back_edits(file, lines) }
  outcome
}

// The edit's copy has them too, unless it was the copy that failed.
fn hand_back_edits(file: MatrixFile, lines: [Text]) {
  if lines != file.exclusions {
    io.print_error("Your edited exclusions were:\n{lines.join("\n")}")
  }
}

// The editor's draft was saved, and all of the maintainer's lines were taken from it.
spec fn has_read_the_draft() -> Bool {
  last user.any_editor returned :saved(edited)
    and last open_editor(_, shown, _) returned closed
    and closed == draft.exclusions_in(edited, shown)
}

spec fn are_from_editor(lines: [Text]) -> Bool {
  last open_editor returned closed and closed == lines
}

// They're the lines that the editor was last closed with, or what a deletion left of those.
spec fn are_latest_edit(lines: [Text]) -> Bool {
  are_from_editor(lines)
    or (last needless.delete(longer, _) returned shorter
      and are_from_editor(longer)
      and shorter == lines)
}

// They're in the file, or else in the edit's copy.
spec fn are_on_disk(file: MatrixFile, lines: [Text]) -> Bool {
  lines == file.exclusions
    or (last io.save_private(_, written) returned _ and written == as_output(lines))
}

// The last deletion left these lines. They remove the same jobs, and every unmarked rule matters.
spec fn follow_a_safe_deletion(axes: [Axis], lines: [Text]) -> Bool {
  last needless.delete(longer, _) returned shorter
    and shorter == lines
    and needless.remove_the_same_jobs(axes, longer, shorter)
    and needless.unmarked_rules_matter(axes, shorter)
}

// However it ends, `lines` has the latest edit.
fn edit_and_save(
  path: Path,
  snapshot: Snapshot,
  file: MatrixFile,
  edit lines: List<Text>,
) -> Outcome {
  // An edit is on the disk before it's reported on, so no way of stopping the run can lose it.
  claim before review_and_ask(_, reviewed) { are_on_disk(file, reviewed) }
  claim before review_and_ask(_, reviewed) {
    if last question.ask returned :delete { follow_a_safe_deletion(file.axes, reviewed) }
  }

  claim before EditCopy.discard(_) { save returned _ }

  // This comes before any editing, so that a matrix too large for memory costs nobody their work.
  matrix = Matrix.new(file.axes)

  edit_copy = EditCopy.new()
  edit_in_editor(file, [], edit_copy, edit lines)
  loop {
    invariant has_read_the_draft() and are_latest_edit(lines) and are_on_disk(file, lines)
    invariant if last question.ask returned :delete { follow_a_safe_deletion(file.axes, lines) }

    // A deletion leaves nothing more to delete, so one never follows another.
    invariant are_from_editor(lines) or needless.unmarked_rules_matter(file.axes, lines)

    match review_and_ask(matrix, lines) {
      :edit_again(feedback) => edit_in_editor(file, feedback, edit_copy, edit lines)
      :delete(places) => {
        proof needless.deleting_is_safe(file.axes, lines, places)

        // Even if this leaves the file's own lines, the copy shouldn't have the deleted rules.
        lines = needless.delete(lines, places)
        edit_copy.write(lines)
      }
      :accept => break
      :quit => return :not_accepted
    }
  }

  // Even unchanged rules are saved, since an earlier run's save may not have reached the disk.
  save(path, snapshot, file, lines)
  edit_copy.discard()
  :saved
}

fn edit_in_editor(file: MatrixFile, feedback: [Text], edit_copy: EditCopy, edit lines: List<Text>) {
  lines = open_editor(file.axes, lines, feedback)
  if lines != file.exclusions { edit_copy.write(lines) }
}

// Returns the exclusions as the maintainer left them.
fn open_editor(axes: [Axis], shown: [Text], feedback: [Text]) -> List<Text> {
  text = draft.compose(axes, shown, feedback)
  match user.any_editor(text, io.temp_folder(), ".conf") {
    :saved(edited) => draft.exclusions_in(edited, shown)
    :no_editor => fail EditorError.not_set
    :failed(status) => fail EditorError.failed(status)
    :draft_left(path, status) => fail EditorError.draft_left(path, status)
  }
}

// All that's been printed is the whole report on these lines, and none of it was lost.
spec fn has_printed_report(matrix: Matrix, lines: [Text], rules: [Rule]) -> Bool {
  listing = Listing { lines, first_line: draft.first_exclusion_line(matrix.axes) }
  reviewed = report.review(matrix, listing, rules)
  io.printed() == as_output(reviewed.removed_jobs) + as_output(reviewed.findings.lines)
    and io.with_stdout never failed
}

// The last report was on these lines, and called just those at `places` needless.
spec fn were_called_needless(lines: [Text], places: [Size]) -> Bool {
  last report.review(_, listing, _) returned reviewed
    and listing.lines == lines
    and reviewed.findings.needless == places
}

fn review_and_ask(matrix: Matrix, lines: [Text]) -> Answer {
  proved require is_unambiguous(matrix.axes)

  // Accepting is offered only below the report, and whenever the rules can be read.
  claim before question.ask(choices) {
    if rule_list.read(matrix.axes, lines) returns rules {
      choices.has(:accept) and has_printed_report(matrix, lines, rules)
    } else {
      not choices.has(:accept)
    }
  }

  // Deleting is offered exactly when the rules can be read and an unmarked one doesn't matter.
  claim before question.ask(choices) {
    if rule_list.read(matrix.axes, lines) returns _ {
      choices.has(:delete) == not needless.unmarked_rules_matter(matrix.axes, lines)
    } else {
      not choices.has(:delete)
    }
  }

  claim if succeeds {
    last question.ask returned choice and is_choice(result, choice)
  }

  claim if succeeds and result is :accept {
    every line in lines { rule_list.is_valid(matrix.axes, line) }
  }

  claim if succeeds and result is :delete(places) {
    were_called_needless(lines, places)
      and needless.can_go(matrix.axes, lines, places)
      and not needless.unmarked_rules_matter(matrix.axes, lines)
  }

  listing = Listing { lines, first_line: draft.first_exclusion_line(matrix.axes) }
  rules = rule_list.read(matrix.axes, lines) catch rejected {
    rejections = report.rejections(listing, rejected)
    print_lines(rejections)
    return if question.ask([:edit_again, :quit]) is :edit_again {
      :edit_again(rejections)
    } else {
      :quit
    }
  }

  Report { removed_jobs, findings } = report.review(matrix, listing, rules)
  print_lines(removed_jobs)
  print_lines(findings.lines)
  choice = if findings.needless.is_empty() {
    question.ask([:accept, :edit_again, :quit])
  } else {
    question.ask([:accept, :edit_again, :delete, :quit])
  }

  match choice {
    :accept => :accept
    :edit_again => :edit_again(findings.lines)
    :delete => :delete(findings.needless)
    :quit => :quit
  }
}

fn save(path: Path, snapshot: Snapshot, file: MatrixFile, lines: [Text]) {
  claim never uses files except [Snapshot.replace_if_unchanged]
  claim before Snapshot.replace_if_unchanged(seen, saved_to, bytes, _) {
    seen.bytes == snapshot.bytes and saved_to == path and bytes == file.with_exclusions(lines).bytes
  }

  claim if succeeds { Snapshot.replace_if_unchanged returned _ }

  snapshot.replace_if_unchanged(path, file.with_exclusions(lines))
}

pub spec fn as_output(lines: [Text]) -> [u8] { lines.flat_map(line => "{line}\n".bytes) }

pub fn print_lines(lines: [Text]) {
  claim if succeeds {
    io.printed() == as_output(lines) and io.with_stdout never failed
  }

  io.with_stdout(add => for line in lines { add("{line}\n") })
}
