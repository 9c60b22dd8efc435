// The set-up that runs the real main on a simulated machine. The tests that use it are in
// end_to_end/, which has a file for each subject.
import server/scenarios {
  CommandResult, HostProcess, becomes_true, main_host, read_file, run_command, start_command,
  write_file,
}

// The heads of files, which are all that comes before the rules.
pub const two_axis_head = "os: linux, macos\narch: x64, arm64\n\n[exclude]\n"
pub const three_axis_head = "os: linux, macos\nnode: 20, 22\narch: x64, arm64\n[exclude]\n"

pub const original = "{two_axis_head}# no runners\nos=macos, arch=x64\n"

pub const short_question =
  "What next? [a] Accept and save  [e] Edit again  [q] Quit without saving\n"

pub const long_question = "What next? [a] Accept and save  [e] Edit again  "
  + "[d] Delete the needless rules  [q] Quit without saving\n"

// Runs the scene on a machine that has the tool, the file `matrix`, and the fake editor below.
pub fn with_tool(scene: fn()) { with_tool_and_editor(fake_editor, scene) }

pub fn with_tool_and_editor(editor: concurrent fn() fails io.Error, scene: fn()) {
  scenarios.run(
    main,
    autostart: false,
    settings: ["EDITOR=fake"],
    files: [("matrix", original), ("/tmp/other", "")],
    other_programs: _ => {
      editor() catch _ { return 1 }
      0
    },
    scene,
  )
}

// The Nth time that it's opened, it keeps what it was shown in shownN, and saves typedN instead. If
// there's no typedN, it changes nothing. If there's a failsN, it fails.
fn fake_editor() {
  name = io.list_names("/tmp").first_where(each => each.ends_with(".conf")) else panic("no draft")
  var round = 1
  while io.exists("./shown{round}") { round += 1 }
  io.save("./shown{round}", io.read("/tmp/{name}"))
  if io.exists("./fails{round}") { fail io.error("./fails{round}", :invalid) }
  if io.exists("./typed{round}") { io.save("/tmp/{name}", io.read("./typed{round}")) }
}

pub fn will_type(rounds: [Str]) {
  for at, typed in rounds { write_file("typed{at + 1}", typed) }
}

pub fn shown(round: Int) -> Text {
  read_file("shown{round}") else panic("the editor didn't open")
}

// Starts a run on a terminal, and waits for its menu.
pub fn start_until_asked() -> HostProcess {
  process = start_command("matrix", has_terminal: true)
  expect becomes_true(5s, () => process.terminal_output().contains("Accept and save"))
  process
}

// The contents of each file that runs have left in /tmp.
pub fn temp_files() -> List<Text> {
  main_host()
    .edit_disk(disk => disk.files.keys())
    .filter(path => path.starts_with("/tmp/") and path != "/tmp/other")
    .map(path => read_file(path) else panic("it was just listed"))
}

// The copy that a run last said that it kept.
pub fn named_copy(stderr: Str) -> Text {
  stderr.lines().filter_map(line => line.cut_text("your edit is kept in ").1).last()
    else panic("no copy is named in {stderr}")
}

// Runs --check on a file, with an answer waiting, and sees that nothing is edited or written.
pub fn checked(text: Str) -> CommandResult {
  write_file("matrix", text)
  ran = run_command("matrix --check", input: "d\na\n")
  expect read_file("matrix") == text
  expect read_file("shown1") is none and temp_files().is_empty()
  ran
}
