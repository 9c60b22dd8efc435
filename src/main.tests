// These tests run the real main on a simulated machine.
import server/scenarios { CommandResult, read_file, run_command, write_file }

const axes = "os: linux, macos\narch: x64, arm64\n\n[exclude]\n"
const original = "{axes}# no runners\nos=macos, arch=x64\n"

fn with_tool(scene: fn()) {
  scenarios.run(
    main,
    autostart: false,
    settings: ["EDITOR=fake"],
    files: [("matrix", original), ("/tmp/other", "")],
    other_programs: _ => {
      fake_editor() catch _ { return 1 }
      0
    },
    scene,
  )
}

// The Nth time that it's opened, it keeps what it was shown in shownN, and saves typedN instead. If
// there's no typedN, it changes nothing.
fn fake_editor() {
  name = io.list_names("/tmp").first_where(each => each.ends_with(".conf")) else panic("no draft")
  var round = 1
  while io.exists("./shown{round}") { round += 1 }
  io.save("./shown{round}", io.read("/tmp/{name}"))
  if io.exists("./typed{round}") { io.save("/tmp/{name}", io.read("./typed{round}")) }
}

fn will_type(rounds: [Str]) {
  for at, typed in rounds { write_file("typed{at + 1}", typed) }
}

fn shown(round: Int) -> Text {
  read_file("shown{round}") else panic("the editor didn't open")
}

test "the editor shows the axes above the rules, and accepting saves the edit" with scenarios {
  with_tool(() => {
    will_type(["# slow\narch=arm64\nos=linux, arch=arm64\nos=linux, os=macos\n"])
    expect run_command("matrix", input: "a\n") == CommandResult {
      stdout: """
        Removed jobs: 2
          os=linux, arch=arm64
          os=macos, arch=arm64
        Dead rules: 1
          line 11: os=linux, os=macos
        Covered rules: 1
          line 10: os=linux, arch=arm64
            covered by line 9: arch=arm64
        Remaining jobs: 2 of 4

        """,
      stderr: "What next? [a] Accept and save  [e] Edit again  [q] Quit without saving\nSaved.\n",
    }

    expect shown(1).contains("#|   os: linux, macos\n#|   arch: x64, arm64\n")
    expect shown(1).ends_with("\n# no runners\nos=macos, arch=x64\n")
    expect read_file("matrix")
      == "{axes}# slow\narch=arm64\nos=linux, arch=arm64\nos=linux, os=macos\n"
  })
}

test "the editor reopens with the last edit and its findings, until it's accepted" with scenarios {
  with_tool(() => {
    will_type(["os=linux\nos=linux\n", "os=macos\n"])
    expect run_command("matrix", input: "e\ne\na\n").exit_code == 0
    expect shown(2).contains("\nos=linux\nos=linux\n#| Dead rules: 0\n#| Covered rules: 1\n")
    expect shown(2).contains("#|   line 9: os=linux\n") and shown(2).lines()[9 - 1] == "os=linux"
    expect shown(3).contains("\nos=macos\n#| Dead rules: 0\n#| Covered rules: 0\n")
    expect read_file("shown4") is none
    expect read_file("matrix") == "{axes}os=macos\n"
  })
}

test "nothing is saved without acceptance" with scenarios {
  with_tool(() => {
    will_type(["os=linux\n"])
    expect run_command("matrix", input: each("q\n", "e\nq\n", "\n", "")).exit_code == 1
    expect read_file("matrix") == original
  })
}

test "an unknown axis or value can't be accepted" with scenarios {
  with_tool(() => {
    will_type([each("cpu=arm\n", "os=linux\nos=beos\n", "#|   os: beos\nos=beos\n")])
    ran = run_command("matrix", input: "a\naccept\n")
    expect ran.exit_code == 1 and ran.stdout.starts_with("Rejected rules: 1\n")
    expect read_file("matrix") == original
  })
}

test "a bad rule that's already in the file can be mended" with scenarios {
  with_tool(() => {
    write_file("matrix", "{axes}os=beos\n")
    write_file("typed2", "os=linux\n")
    expect run_command("matrix", input: "e\na\n").exit_code == 0
    expect shown(2).contains("\nos=beos\n#| Rejected rules: 1\n")
    expect read_file("matrix") == "{axes}os=linux\n"
  })
}

test "accepting the same rules leaves the file alone" with scenarios {
  with_tool(() => {
    write_file("matrix", "os: linux")
    ran = run_command("matrix", input: "a\n")
    expect ran.exit_code == 0 and ran.stderr.ends_with("There were no changes to save.\n")
    expect read_file("matrix") == "os: linux"
  })
}

test "it says so if no editor is set" with scenarios {
  with_tool(() => {
    expect run_command("EDITOR= matrix")
      == CommandResult { exit_code: 2, stderr: "exclusions: set VISUAL or EDITOR to your editor\n" }
  })
}

test "the jobs that remain are printed" with scenarios {
  with_tool(() => {
    expect run_command("--jobs matrix") == CommandResult {
      stdout: "os=linux, arch=x64\nos=linux, arch=arm64\nos=macos, arch=arm64\n",
    }
  })
}

test "no jobs are printed if a rule is rejected" with scenarios {
  with_tool(() => {
    write_file("matrix", "{axes}cpu=arm\n")
    expect run_command("--jobs matrix") == CommandResult {
      exit_code: 1,
      stderr: "Rejected rules: 1\n  line 5: cpu=arm\n    there's no axis \"cpu\"\n",
    }
  })
}

test "a file that isn't a matrix is refused" with scenarios {
  with_tool(() => {
    write_file("twice", "os: a\nos: b\n")
    write_file("binary", [0xff])
    for (name, message) in [
      ("absent", `"absent": no such file or folder`),
      ("twice", `line 2: there's already an axis "os"`),
      ("binary", `"binary": it isn't UTF-8 text`),
    ] {
      expect run_command(name) == CommandResult { exit_code: 2, stderr: "exclusions: {message}\n" }
    }
  })
}
