// These tests run the real main on a simulated machine.
import server/scenarios { CommandResult, run_command, write_file }

const axes = "os: linux, macos\narch: x64, arm64\n\n[exclude]\n"
const original = "{axes}# no runners\nos=macos, arch=x64\n"

fn with_tool(scene: fn()) {
  scenarios.run(main, autostart: false, files: [("matrix", original)], scene)
}

test "the jobs that remain are printed" with scenarios {
  with_tool(() => {
    expect run_command("matrix") == CommandResult {
      stdout: "os=linux, arch=x64\nos=linux, arch=arm64\nos=macos, arch=arm64\n",
    }
  })
}

test "no jobs are printed if a rule is rejected" with scenarios {
  with_tool(() => {
    write_file("matrix", "{axes}cpu=arm\n")
    expect run_command("matrix") == CommandResult {
      exit_code: 1,
      stderr: "Rejected rules: 1\n  line 5: cpu=arm\n    there's no axis \"cpu\"\n",
    }
  })
}

test "a file that isn't a matrix is refused" with scenarios {
  with_tool(() => {
    write_file("twice", "os: a\nos: b\n")
    write_file("binary", [0xff])
    for (name, message) in [
      ("absent", `"absent": no such file or folder`),
      ("twice", `line 2: there's already an axis "os"`),
      ("binary", `"binary": it isn't UTF-8 text`),
    ] {
      expect run_command(name) == CommandResult { exit_code: 2, stderr: "exclusions: {message}\n" }
    }
  })
}
