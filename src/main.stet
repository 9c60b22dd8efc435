import cli
import file_changes
import io
import system
import user
import ./draft
import ./edit_copy { EditCopy }
import ./exclusions { Rule }
import ./matrix { Job, Matrix, has_no_repeats, is_job }
import ./matrix_file { MatrixFile }
import ./needless
import ./question
import ./report { Listing }
import ./rule_list
import ./session
import ./syntax

// The matrix is saved only if the last answer was to accept these very lines, with its own axes.
claim before session.save(_, _, file, lines) {
  last session.review_and_ask(expanded, reviewed) returned :accept
    and reviewed == lines
    and expanded.axes == file.axes
}

claim before session.save(_, _, _, _) { last question.ask returned :accept }

// They're the lines that the editor was last closed with, or what a deletion left of those.
claim before session.save(_, _, _, lines) {
  last user.any_editor returned :saved(edited)
    and last session.open_editor(_, shown, _) returned closed
    and closed == draft.exclusions_in(edited, shown)
    and (lines == closed
      or last needless.delete(longer, _) returned shorter and longer == closed and shorter == lines)
}

// A deletion is made only when it's asked for, of the lines that the last report called needless.
claim before needless.delete(lines, places) {
  last question.ask returned :delete
    and last report.review(_, listing, _) returned reviewed
    and listing.lines == lines
    and reviewed.findings.needless == places
}

// It never takes out a marked rule.
claim before needless.delete(lines, places) {
  every place, line in lines { not (places.has(place) and syntax.has_mark(line)) }
}

// The matrix is all that was read from its file.
spec fn was_read(file: MatrixFile) -> Bool {
  last file_changes.snapshot returned seen
    and seen.bytes is some(bytes)
    and last matrix_file.parse(text) returned parsed
    and text.bytes == bytes
    and parsed == file
}

claim before print_jobs(file) { was_read(file) }
claim before check(file) { was_read(file) }

// The save is to that same file, and is made only if it still has the bytes that were read.
claim before session.save(path, snapshot, file, _) {
  was_read(file)
    and last file_changes.snapshot(read_from, _) returned seen
    and read_from == path
    and seen.bytes == snapshot.bytes
}

// A rule that names an unknown axis or value is never saved.
claim before session.save(_, _, file, lines) {
  every line in lines { rule_list.is_valid(file.axes, line) }
}

// Apart from the editor's own file and the edit's copy, nothing else is written.
claim never uses files except [
  files.read,
  user.any_editor,
  session.save,
  EditCopy.write,
  EditCopy.discard,
]

// Opens a test matrix's exclusions in your editor, reports on them, and saves them if you accept.
data Options {
  file: cli.File,
  jobs: Bool,   // print the jobs that remain, and edit nothing
  check: Bool,  // report the needless rules, exit with 1 if there are any, and edit nothing
} where not (jobs and check), "--jobs and --check can't be given together"

Options is cli.Cli { file as "FILE" }

fn listing_of(file: MatrixFile) -> Listing {
  Listing { lines: file.exclusions, first_line: file.first_exclusion_line() }
}

// If any are rejected, it says why and returns none.
fn rules_of(file: MatrixFile) -> List<Rule>? {
  rule_list.read(file.axes, file.exclusions) catch rejected {
    io.print_error(report.rejections(listing_of(file), rejected).join("\n"))
    none
  }
}

fn print_jobs(file: MatrixFile) -> u8 {
  claim if succeeds {
    (result == 0) == every line in file.exclusions { rule_list.is_valid(file.axes, line) }
  }

  // It prints each job that no line of the file matches, once, and nothing else.
  claim if succeeds and result == 0 {
    any session.print_lines(lines) returned _ {
      io.printed() == session.as_output(lines)
        and any exclusions.select_jobs(_, _) returned selection {
          lines == selection.remaining.map(job => syntax.written_job(file.axes, job))
            and has_no_repeats(selection.remaining)
            and every job: Job {
              selection.remaining.has(job)
                == (is_job(file.axes, job)
                  and not rule_list.lines_remove(file.axes, file.exclusions, job))
            }
        }
    }
  }

  rules = rules_of(file) else return 1
  selection = exclusions.select_jobs(Matrix.new(file.axes), rules)
  session.print_lines(selection.remaining.map(job => syntax.job_line(file.axes, job)))
  0
}

fn check(file: MatrixFile) -> u8 {
  claim never uses files
  claim never uses programs
  claim never uses Stdin
  claim if succeeds {
    (result == 0)
      == ((every line in file.exclusions { rule_list.is_valid(file.axes, line) })
        and needless.unmarked_rules_matter(file.axes, file.exclusions))
  }

  rules = rules_of(file) else return 1
  matrix = Matrix.new(file.axes)
  selection = exclusions.select_jobs(matrix, rules)
  findings = report.findings_on(matrix, listing_of(file), rules, selection)
  session.print_lines(findings.lines)
  if findings.needless.is_empty() { 0 } else { 1 }
}

fn run(options: Options) -> u8 {
  path = options.file.path()
  snapshot = file_changes.snapshot(path)
  some(bytes) = snapshot.bytes else fail io.error(path, :missing)
  file = matrix_file.parse(bytes.utf8() else fail io.error(path, :not_utf8))
  if options.jobs { return print_jobs(file) }
  if options.check { return check(file) }

  match session.run(path, snapshot, file) {
    :saved => io.report(0, "Saved.")
    :not_accepted => io.report(1, "Nothing was saved.")
  }
}

fn main() -> u8 {
  options = cli.read<Options>("exclusions") catch e { return cli.report(e) }
  run(options) catch e {
    message = match e {
      io.Error(error) => "{error}"
      matrix_file.FormatError(error) => error.message()
      session.EditorError(error) => error.message()
    }

    io.report(2, "exclusions: {system.unquoted_line(message)}")
  }
}
