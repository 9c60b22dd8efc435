// The option --jobs.
import server/scenarios { CommandResult, run_command, write_file }
import ../main { two_axis_head, with_tool }

test "the jobs that remain are printed" with scenarios {
  with_tool(() => {
    expect run_command("--jobs matrix") == CommandResult {
      stdout: "os=linux, arch=x64\nos=linux, arch=arm64\nos=macos, arch=arm64\n",
    }
  })
}

test "no jobs are printed if a rule is rejected" with scenarios {
  with_tool(() => {
    write_file("matrix", "{two_axis_head}cpu=arm\n")
    expect run_command("--jobs matrix") == CommandResult {
      exit_code: 1,
      stderr: "Rejected rules: 1\n  line 5: cpu=arm\n    there's no axis \"cpu\"\n",
    }
  })
}

test "--jobs gives the reason for each rejected rule" with scenarios {
  with_tool(() => {
    rules = "os=Linux\nos=linux\ncpu=arm\nos=linux,\nos=macos#keep\n[exclude]\n"
    write_file("matrix", "os: linux, macos\n[exclude]\n{rules}")
    expect run_command("matrix --jobs") == CommandResult {
      exit_code: 1,
      stderr: """
        Rejected rules: 5
          line 3: os=Linux
            the axis "os" has no value "Linux"
          line 5: cpu=arm
            there's no axis "cpu"
          line 6: os=linux,
            expected AXIS=VALUE, with commas between conditions
          line 7: os=macos#keep
            the axis "os" has no value "macos#keep"
          line 8: [exclude]
            expected AXIS=VALUE, with commas between conditions

        """,
    }
  })
}

test "the rules may remove every job" with scenarios {
  with_tool(() => {
    write_file("matrix", "os: linux, macos\n[exclude]\nos=linux\nos=macos\n")
    expect run_command("matrix --jobs") == CommandResult {}

    ran = run_command("matrix", input: "a\n")
    expect ran.exit_code == 0 and ran.stdout.ends_with("Remaining jobs: 0 of 2\n")
  })
}
