// The set-up that runs the real main on a simulated machine. The tests that use it are in
// end_to_end/, which has a file for each subject.
import server/scenarios {
  CommandResult, HostProcess, becomes_true, check_all_or_nothing, main_host, read_file,
  read_file_bytes, run_command, start_command, write_file,
}
import ./model { Line, Shape, WrittenLine }

// The heads of files, which are all that comes before the rules.
pub const two_axis_head = "os: linux, macos\narch: x64, arm64\n\n[exclude]\n"
pub const three_axis_head = "os: linux, macos\nnode: 20, 22\narch: x64, arm64\n[exclude]\n"

pub const original = "{two_axis_head}# no runners\nos=macos, arch=x64\n"

pub const short_question =
  "What next? [a] Accept and save  [e] Edit again  [q] Quit without saving\n"

pub const long_question = "What next? [a] Accept and save  [e] Edit again  "
  + "[d] Delete the needless rules  [q] Quit without saving\n"

// Runs the scene on a machine that has the tool, the file `matrix`, and the fake editor below.
pub fn with_tool(scene: fn()) { with_tool_and_editor(fake_editor, scene) }

pub fn with_tool_and_editor(editor: concurrent fn() fails io.Error, scene: fn()) {
  scenarios.run(
    main,
    autostart: false,
    settings: ["EDITOR=fake"],
    files: [("matrix", original), ("/tmp/other", "")],
    other_programs: _ => {
      editor() catch _ { return 1 }
      0
    },
    scene,
  )
}

// The Nth time that it's opened, it keeps what it was shown in shownN, and saves typedN instead. If
// there's no typedN, it changes nothing. If there's a failsN, it fails.
fn fake_editor() {
  name = io.list_names("/tmp").first_where(each => each.ends_with(".conf")) else panic("no draft")
  var round = 1
  while io.exists("./shown{round}") { round += 1 }
  io.save("./shown{round}", io.read("/tmp/{name}"))
  if io.exists("./fails{round}") { fail io.error("./fails{round}", :invalid) }
  if io.exists("./typed{round}") { io.save("/tmp/{name}", io.read("./typed{round}")) }
}

pub fn will_type(rounds: [Str]) {
  for at, typed in rounds { write_file("typed{at + 1}", typed) }
}

pub fn shown(round: Int) -> Text {
  read_file("shown{round}") else panic("the editor didn't open")
}

// Starts a run on a terminal, and waits for its menu.
pub fn start_until_asked() -> HostProcess {
  process = start_command("matrix", has_terminal: true)
  expect becomes_true(5s, () => process.terminal_output().contains("Accept and save"))
  process
}

// The contents of each file that runs have left in /tmp.
pub fn temp_files() -> List<Text> {
  main_host()
    .edit_disk(disk => disk.files.keys())
    .filter(path => path.starts_with("/tmp/") and path != "/tmp/other")
    .map(path => read_file(path) else panic("it was just listed"))
}

// The copy that a run last said that it kept.
pub fn named_copy(stderr: Str) -> Text {
  stderr.lines().filter_map(line => line.cut_text("your edit is kept in ").1).last()
    else panic("no copy is named in {stderr}")
}

// Runs --check on a file, with an answer waiting, and sees that nothing is edited or written.
pub fn checked(text: Str) -> CommandResult {
  write_file("matrix", text)
  ran = run_command("matrix --check", input: "d\na\n")
  expect read_file("matrix") == text
  expect read_file("shown1") is none and temp_files().is_empty()
  ran
}

// What the maintainer does while the editor is open.
type Edit = replace_all(List<Line>) | add(Line) | add_unknown | leave
type Edits = List<Edit> where 1 <= it.size <= 4

const unknown = WrittenLine { text: "os=1, os=2", words: ["os=1", "os=2"] }

fn as_text(lines: [WrittenLine]) -> Text { lines.map(line => "{line.text}\n").join("") }

// The editor has the axes and five more lines above the rules.
fn first_line(shape: [Int]) -> Int { shape.size + 6 }

fn rejections(shape: [Int], lines: [WrittenLine]) -> Text {
  var text = "Rejected rules: {lines.count(line => line == unknown)}\n"
  for at, line in lines {
    if line != unknown { continue }
    text.add("  line {first_line(shape) + at}: {unknown.text}\n")
    text.add("    the axis \"os\" has no value \"2\"\n")
  }

  text
}

// The output has one report for each round, and nothing else.
fn expect_reports(output: Str, shape: [Int], rounds: [List<WrittenLine>]) {
  var rest = output
  for lines in rounds {
    if lines.has(unknown) {
      rest = rest.strip_prefix(rejections(shape, lines)) else panic("wrong rejections in {rest}")
    } else {
      (before, some(after)) = rest.cut_text("Remaining jobs") else panic("no report in {rest}")
      (totals, some(next)) = after.cut('\n') else panic("the last line is unfinished")
      report = "{before}Remaining jobs{totals}"
      model.expect_report(report.lines(), shape, lines, first_line(shape))
      rest = next
    }
  }

  expect rest == ""
}

// Makes each edit in turn, gives the last answer, and checks every report and then the file.
fn expect_model_session(shape: [Int], at_first: [Line], edits: [Edit], accepts: Bool) {
  head = "# CI\n{model.axis_lines(shape).join("\n")}\n\n[exclude]\n"
  before = model.write_out(shape, at_first)
  write_file("matrix", head + as_text(before))

  var rounds: List<List<WrittenLine>> = [before]
  for at, change in edits {
    lines = match change {
      :replace_all(typed) => model.write_out(shape, typed)
      :add(line) => rounds[at] + model.write_out(shape, [line])
      :add_unknown => rounds[at] + [unknown]
      :leave => rounds[at]
    }

    if change is not :leave { write_file("typed{at + 1}", as_text(lines)) }
    rounds.push(lines)
  }

  answers = "e\n".repeat(edits.size - 1) + if accepts { "a\n" } else { "q\n" }
  ran = run_command("matrix", input: answers)
  expect_reports(ran.stdout, shape, rounds[1..])

  // Each time, the editor had the last edit at the line numbers that the reports give.
  for at, lines in rounds[..edits.size] {
    below_header = shown(at + 1).lines()[first_line(shape) - 1..]
    expect below_header.first_items(lines.size).map(line => "{line}\n").join("") == as_text(lines)
    expect below_header[lines.size..].all(line => line.starts_with("#|"))
  }

  is_saved = accepts and not rounds[edits.size].has(unknown)
  after = if is_saved { rounds[edits.size] } else { before }
  expect ran.exit_code == if is_saved { 0 } else { 1 }
  expect read_file("matrix") == head + as_text(after)
  expect run_command("--jobs matrix")
    == CommandResult { stdout: model.remaining_jobs(shape, after).map(job => "{job}\n").join("") }
}

test "a whole session agrees with a plain model" (
  shape: Shape,
  at_first: List<Line>,
  edits: Edits,
  accepts: Bool,
) with scenarios {
  with_tool(() => expect_model_session(shape, at_first, edits, accepts))
}

test "a list of over a thousand lines is reported and saved in full" with scenarios {
  with_tool(
    () => expect_model_session([3, 2, 2, 1, 2], [], [:replace_all(model.many_lines(1100))], true)
  )
}

fn expect_model_check(shape: [Int], lines: [WrittenLine]) {
  ran = checked("{model.axis_lines(shape).join("\n")}\n[exclude]\n{as_text(lines)}")
  model.expect_findings(ran.stdout.lines(), shape, lines, shape.size + 2)
  expect ran.exit_code == if model.unmarked_rules_matter(shape, lines) { 0 } else { 1 }
}

test "--check passes exactly when every unmarked rule matters" (shape: Shape, lines: List<Line>)
    with scenarios {
  with_tool(() => expect_model_check(shape, model.write_out(shape, lines)))
}

const apple_rules = "# Apple\nos=macos, arch=x64\nnode=20, arch=arm64  # no build\n\n"
const old_rule = "os=macos, node=20  # old\n"

test "deleting takes out the needless line, reports again, and saves on acceptance" with scenarios {
  with_tool(() => {
    ending = each("\n", "\r\n")
    write_file("matrix", "{three_axis_head}{apple_rules}{old_rule}".replace("\n", ending))
    ran = run_command("matrix", input: "d\na\n")
    same = """
      Removed jobs: 4
        os=linux, node=20, arch=arm64
        os=macos, node=20, arch=x64
        os=macos, node=20, arch=arm64
        os=macos, node=22, arch=x64
      Dead rules: 0
      Covered rules: 0
      """
    expect ran.exit_code == 0
    expect ran.stdout == """
      {same}
      Redundant rules: 1
        line 13: os=macos, node=20
          also removed by lines 10, 11
      Remaining jobs: 4 of 8
      {same}
      Redundant rules: 0
      Remaining jobs: 4 of 8

      """
    expect ran.stderr.starts_with(long_question)
    expect ran.stderr.ends_with("{short_question}Saved.\n")
    expect read_file("matrix") == "{three_axis_head}{apple_rules}".replace("\n", ending)
    expect read_file("shown2") is none and temp_files().is_empty()
  })
}

test "quitting after a deletion leaves the file alone, and keeps a copy" with scenarios {
  with_tool(() => {
    write_file("matrix", "{three_axis_head}{old_rule}{apple_rules}")
    ran = run_command("matrix", input: each("d\nq\n", "delete\n", "d\nd\ne\nq\n"))
    expect ran.exit_code == 1 and ran.stderr.ends_with("were:\n{apple_rules}Nothing was saved.\n")
    expect read_file("matrix") == "{three_axis_head}{old_rule}{apple_rules}"
    expect temp_files() == [apple_rules] and read_file(named_copy(ran.stderr)) == apple_rules
  })
}

test "the copy is up to date after a deletion that undoes the edit" with scenarios {
  with_tool(() => {
    write_file("matrix", "{three_axis_head}{apple_rules}")
    will_type(["{apple_rules}{old_rule}"])
    expect run_command("matrix", input: "d\nq\n").exit_code == 1
    expect temp_files() == [apple_rules]
  })
}

test "a deletion isn't offered if no rule is needless, or any is rejected" with scenarios {
  with_tool(() => {
    // The first round has a needless rule, which the second mustn't remember.
    will_type([
      "os=linux\nos=linux\n",
      each("os=linux\narch=x64\n", "os=linux\nos=linux\nos=beos\n"),
    ])
    ran = run_command("matrix", input: "e\nd\ndelete\nq\n")
    expect ran.exit_code == 1
    expect ran.stderr.count("What next?") == 4 and ran.stderr.count("[d]") == 1
    expect temp_files() == [read_file("typed2") else panic("it was typed")]
  })
}

test "a deletion isn't saved over what another maintainer saved first" with scenarios {
  with_tool(() => {
    write_file("matrix", "{three_axis_head}{apple_rules}{old_rule}")
    write_file("typed2", "os=linux\n")
    first = start_until_asked()
    second = start_until_asked()
    first.type_text("d\r")
    expect becomes_true(5s, () => first.terminal_output().contains("Redundant rules: 0"))
    second.type_text("a\r")
    expect second.wait_for_exit(5s) == 0
    first.type_text("a\r")
    expect first.wait_for_exit(5s) == 2
    expect read_file("matrix") == "{three_axis_head}os=linux\n"
    expect temp_files() == [apple_rules]
  })
}

// Types the lines, and then deletes, edits again and accepts.
fn expect_model_deletion(shape: [Int], lines: [WrittenLine]) {
  head = "{model.axis_lines(shape).join("\n")}\n[exclude]\n"
  write_file("matrix", head)
  will_type([as_text(lines)])
  ran = run_command("matrix", input: "d\ne\na\n")

  left = model.without_needless(shape, lines)
  expect_reports(ran.stdout, shape, if left == lines { [lines, left] } else { [lines, left, left] })
  still_dead = model.dead_count(shape, lines.filter(line => line.is_marked))
  expect shown(2).contains("here.\n{as_text(left)}#| Dead rules: {still_dead}\n")
  expect ran.exit_code == 0 and read_file("matrix") == head + as_text(left)

  expect model.remaining_jobs(shape, left) == model.remaining_jobs(shape, lines)
  expect model.unmarked_rules_matter(shape, left)
  expect left.filter(line => line.is_marked) == lines.filter(line => line.is_marked)
  expect run_command("matrix --check").exit_code == 0
}

test "a deletion leaves the same jobs, and only rules that are marked or matter" (
  shape: Shape,
  lines: List<Line>,
) with scenarios {
  with_tool(() => expect_model_deletion(shape, model.write_out(shape, lines)))
}

test "it does when the rules overlap heavily" (pairs: model.Pairs) with scenarios {
  shape = model.binary_shape
  with_tool(() => expect_model_deletion(shape, model.write_out(shape, model.paired_lines(pairs))))
}

test "it does when some of them are marked" (pairs: model.CommentedPairs) with scenarios {
  shape = model.binary_shape
  lines = model.write_out(shape, model.commented_lines(pairs))
  with_tool(() => expect_model_deletion(shape, lines))
}

test "a marked rule removes its jobs like any other" with scenarios {
  with_tool(() => {
    write_file(
      "matrix",
      "{three_axis_head}os=macos  # keep\nnode=20, arch=arm64  # keep: no build\n",
    )
    expect run_command("matrix --jobs") == CommandResult {
      stdout: """
        os=linux, node=20, arch=x64
        os=linux, node=22, arch=x64
        os=linux, node=22, arch=arm64

        """,
    }
  })
}

test "a marked rule gets no entry, passes --check and isn't offered for deletion" with scenarios {
  with_tool(() => {
    text = each(
      "{three_axis_head}os=macos, arch=x64\nnode=20, arch=arm64\nos=macos, node=20  # keep\n",
      "{three_axis_head}os=macos\nos=macos, node=20  # keep: slow\nos=macos, node=20\t#keep  \n".replace(
        "\n",
        "\r\n",
      ),
    )
    findings = "Dead rules: 0\nCovered rules: 0\nRedundant rules: 0\nRemaining jobs: 4 of 8\n"
    expect checked(text) == CommandResult { stdout: findings }

    ran = run_command("matrix", input: "a\n")
    expect ran.stdout.ends_with(findings) and ran.stderr == "{short_question}Saved.\n"
    expect read_file("matrix") == text
  })
}

test "other comments mark nothing" with scenarios {
  with_tool(() => {
    rules = """
      os=macos
      # keep
      os=macos, node=20  # keeper
      os=macos, node=22  # Keep
      os=macos, arch=x64  # keep this
      os=macos, arch=arm64  # old # keep

      """
    expect checked(three_axis_head + rules) == CommandResult {
      exit_code: 1,
      stdout: """
        Dead rules: 0
        Covered rules: 4
          line 7: os=macos, node=20
            covered by line 5: os=macos
          line 8: os=macos, node=22
            covered by line 5: os=macos
          line 9: os=macos, arch=x64
            covered by line 5: os=macos
          line 10: os=macos, arch=arm64
            covered by line 5: os=macos
        Redundant rules: 0
        Remaining jobs: 4 of 8

        """,
    }
  })
}

test "a marked rule covers an earlier one with the same conditions" with scenarios {
  with_tool(() => {
    expect checked("{three_axis_head}os=macos, node=20\nnode=20, os=macos  # keep:\n")
      == CommandResult {
        exit_code: 1,
        stdout: """
          Dead rules: 0
          Covered rules: 1
            line 5: os=macos, node=20
              covered by line 6: node=20, os=macos
          Redundant rules: 0
          Remaining jobs: 6 of 8

          """,
      }
  })
}

test "later marked rules stay, and make earlier ones redundant" with scenarios {
  with_tool(() => {
    rules = """
      os=macos, node=20
      os=macos, arch=x64  # keep
      os=macos, node=22
      os=macos, arch=arm64  # keep

      """
    expect checked(three_axis_head + rules) == CommandResult {
      exit_code: 1,
      stdout: """
        Dead rules: 0
        Covered rules: 0
        Redundant rules: 2
          line 5: os=macos, node=20
            also removed by lines 6, 8
          line 7: os=macos, node=22
            also removed by lines 6, 8
        Remaining jobs: 4 of 8

        """,
    }
  })
}

test "marked rules make a broader one redundant, which still covers another" with scenarios {
  with_tool(() => {
    rules = """
      os=macos, arch=x64  # keep
      os=macos
      os=macos, node=20
      os=macos, arch=arm64  # keep

      """
    expect checked(three_axis_head + rules) == CommandResult {
      exit_code: 1,
      stdout: """
        Dead rules: 0
        Covered rules: 1
          line 7: os=macos, node=20
            covered by line 6: os=macos
        Redundant rules: 1
          line 6: os=macos
            also removed by lines 5, 8
        Remaining jobs: 4 of 8

        """,
    }
  })
}

test "deleting leaves a marked rule alone, with its comment" with scenarios {
  with_tool(() => {
    staying = "{three_axis_head}os=macos\nos=macos, node=20  # keep: slow\n"
    write_file("matrix", "{staying}os=macos, node=22  # old\n")
    expect run_command("matrix", input: "d\na\n").exit_code == 0
    expect read_file("matrix") == staying
  })
}

test "a marked rule that's dead is listed, but isn't needless" with scenarios {
  with_tool(() => {
    staying = "{three_axis_head}node=20, node=22  # keep\n"
    expect checked(staying) == CommandResult {
      stdout: """
        Dead rules: 1
          line 5: node=20, node=22
        Covered rules: 0
        Redundant rules: 0
        Remaining jobs: 8 of 8

        """,
    }

    write_file("matrix", "{staying}node=20, node=22\n")
    ran = run_command("matrix", input: "d\na\n")
    expect ran.stderr.starts_with(long_question)
      and ran.stderr.ends_with("{short_question}Saved.\n")
    expect read_file("matrix") == staying
  })
}

test "a marked rule with an unknown value fails --check, and can't be saved" with scenarios {
  with_tool(() => {
    expect checked("{three_axis_head}node=18  # keep\n") == CommandResult {
      exit_code: 1,
      stderr: "Rejected rules: 1\n  line 5: node=18\n    the axis \"node\" has no value \"18\"\n",
    }

    write_file("matrix", three_axis_head)
    will_type(["node=18  # keep\n"])
    expect run_command("matrix", input: "a\n").exit_code == 1
    expect read_file("matrix") == three_axis_head
  })
}
