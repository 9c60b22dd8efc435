// The option --check.
import server/scenarios { CommandResult, run_command }
import ../main { checked, three_axis_head, with_tool }

test "--check passes a list whose rules all matter" with scenarios {
  with_tool(() => {
    expect checked("{three_axis_head}os=macos, arch=x64\nos=macos, node=20\n") == CommandResult {
      stdout: """
        Dead rules: 0
        Covered rules: 0
        Redundant rules: 0
        Remaining jobs: 5 of 8

        """,
    }
  })
}

test "--check fails on a redundant rule" with scenarios {
  with_tool(() => {
    rules = "os=macos, arch=x64\nnode=20, arch=arm64\nos=macos, node=20  # old\n"
    expect checked(three_axis_head + rules) == CommandResult {
      exit_code: 1,
      stdout: """
        Dead rules: 0
        Covered rules: 0
        Redundant rules: 1
          line 7: os=macos, node=20
            also removed by lines 5, 6
        Remaining jobs: 4 of 8

        """,
    }
  })
}

test "--check sets the later rules aside first" with scenarios {
  with_tool(() => {
    rules = "os=macos, node=20\nos=macos, arch=x64\nos=macos, node=22\nos=macos, arch=arm64\n"
    expect checked(three_axis_head + rules) == CommandResult {
      exit_code: 1,
      stdout: """
        Dead rules: 0
        Covered rules: 0
        Redundant rules: 2
          line 6: os=macos, arch=x64
            also removed by lines 5, 7
          line 8: os=macos, arch=arm64
            also removed by lines 5, 7
        Remaining jobs: 4 of 8

        """,
    }
  })
}

test "--check fails on dead and covered rules" with scenarios {
  with_tool(() => {
    rules = "os=macos, arch=x64\nos=macos, arch=arm64\nnode=20, node=22\nos=macos\n"
    expect checked(three_axis_head + rules) == CommandResult {
      exit_code: 1,
      stdout: """
        Dead rules: 1
          line 7: node=20, node=22
        Covered rules: 2
          line 5: os=macos, arch=x64
            covered by line 8: os=macos
          line 6: os=macos, arch=arm64
            covered by line 8: os=macos
        Redundant rules: 0
        Remaining jobs: 4 of 8

        """,
    }
  })
}

test "--check names the first of the broadest rules as the cover" with scenarios {
  with_tool(() => {
    rules = """
      os=macos, node=20, arch=x64
      os=macos, node=20
      os=macos, os=macos
      os=macos
      os=macos, os=linux

      """
    expect checked(three_axis_head + rules) == CommandResult {
      exit_code: 1,
      stdout: """
        Dead rules: 1
          line 9: os=macos, os=linux
        Covered rules: 3
          line 5: os=macos, node=20, arch=x64
            covered by line 7: os=macos, os=macos
          line 6: os=macos, node=20
            covered by line 7: os=macos, os=macos
          line 8: os=macos
            covered by line 7: os=macos, os=macos
        Redundant rules: 0
        Remaining jobs: 4 of 8

        """,
    }
  })
}

test "--check gives the file's own line numbers and spelling" with scenarios {
  with_tool(() => {
    lines = """
      # ci
      os: linux, macos
      node: 20, 22
      arch: x64, arm64
      build: debug, release
      [exclude]
      os=macos, node=20
      os=macos, arch=x64

      # no build
      node=20, arch=arm64
      os=macos, node=20, build=debug
      os=linux, arch=x64
      node = 20,build=release

      """
    expect checked(lines.replace("\n", "\r\n")) == CommandResult {
      exit_code: 1,
      stdout: """
        Dead rules: 0
        Covered rules: 1
          line 12: os=macos, node=20, build=debug
            covered by line 7: os=macos, node=20
        Redundant rules: 2
          line 7: os=macos, node=20
            also removed by lines 8, 11
          line 14: node = 20,build=release
            also removed by lines 8, 11, 13
        Remaining jobs: 4 of 16

        """,
    }
  })
}

test "--check names a single line that shares a job" with scenarios {
  with_tool(() => {
    expect checked("os: linux, macos\ngpu: none\n[exclude]\nos=macos\ngpu=none\n")
      == CommandResult {
        exit_code: 1,
        stdout: """
          Dead rules: 0
          Covered rules: 0
          Redundant rules: 1
            line 4: os=macos
              also removed by line 5
          Remaining jobs: 0 of 2

          """,
      }
  })
}

test "--check treats a rejected rule or a bad file as --jobs does" with scenarios {
  with_tool(() => {
    ran = checked("{three_axis_head}os=macos\nos=macos, node=20\nnode=18\n")
    expect ran == CommandResult {
      exit_code: 1,
      stderr: "Rejected rules: 1\n  line 7: node=18\n    the axis \"node\" has no value \"18\"\n",
    }

    expect ran == run_command("matrix --jobs")
    expect checked(each("", "os: a\nos: b\n")) == run_command("matrix --jobs")
    expect run_command("absent --check") == run_command("absent --jobs")
  })
}

test "--check and --jobs can't be given together" with scenarios {
  with_tool(() => {
    ran = run_command(each("matrix --check --jobs", "--jobs --check matrix"))
    expect ran.exit_code == 2 and ran.stdout == ""
    expect ran.stderr.contains("--jobs and --check can't be given together")
  })
}
