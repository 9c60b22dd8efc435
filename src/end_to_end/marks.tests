// Rules that are marked with # keep.
import server/scenarios { CommandResult, read_file, run_command, write_file }
import ../main { checked, long_question, short_question, three_axis_head, will_type, with_tool }

test "a marked rule removes its jobs like any other" with scenarios {
  with_tool(() => {
    write_file(
      "matrix",
      "{three_axis_head}os=macos  # keep\nnode=20, arch=arm64  # keep: no build\n",
    )
    expect run_command("matrix --jobs") == CommandResult {
      stdout: """
        os=linux, node=20, arch=x64
        os=linux, node=22, arch=x64
        os=linux, node=22, arch=arm64

        """,
    }
  })
}

test "a marked rule gets no entry, passes --check and isn't offered for deletion" with scenarios {
  with_tool(() => {
    text = each(
      "{three_axis_head}os=macos, arch=x64\nnode=20, arch=arm64\nos=macos, node=20  # keep\n",
      "{three_axis_head}os=macos\nos=macos, node=20  # keep: slow\nos=macos, node=20\t#keep  \n".replace(
        "\n",
        "\r\n",
      ),
    )
    findings = "Dead rules: 0\nCovered rules: 0\nRedundant rules: 0\nRemaining jobs: 4 of 8\n"
    expect checked(text) == CommandResult { stdout: findings }

    ran = run_command("matrix", input: "a\n")
    expect ran.stdout.ends_with(findings) and ran.stderr == "{short_question}Saved.\n"
    expect read_file("matrix") == text
  })
}

test "a keep on its own line, or a comment that only looks like one, marks nothing" with scenarios {
  with_tool(() => {
    rules = """
      os=macos
      # keep
      os=macos, node=20  # keeper
      os=macos, node=22  # Keep
      os=macos, arch=x64  # keep this
      os=macos, arch=arm64  # old # keep

      """
    expect checked(three_axis_head + rules) == CommandResult {
      exit_code: 1,
      stdout: """
        Dead rules: 0
        Covered rules: 4
          line 7: os=macos, node=20
            covered by line 5: os=macos
          line 8: os=macos, node=22
            covered by line 5: os=macos
          line 9: os=macos, arch=x64
            covered by line 5: os=macos
          line 10: os=macos, arch=arm64
            covered by line 5: os=macos
        Redundant rules: 0
        Remaining jobs: 4 of 8

        """,
    }
  })
}

test "a marked rule covers an earlier one with the same conditions" with scenarios {
  with_tool(() => {
    expect checked("{three_axis_head}os=macos, node=20\nnode=20, os=macos  # keep:\n")
      == CommandResult {
        exit_code: 1,
        stdout: """
          Dead rules: 0
          Covered rules: 1
            line 5: os=macos, node=20
              covered by line 6: node=20, os=macos
          Redundant rules: 0
          Remaining jobs: 6 of 8

          """,
      }
  })
}

test "the first of two marked rules covers an unmarked one, and dead ones cover none"
    with scenarios {
  with_tool(() => {
    rules = """
      os=macos  # keep
      os=macos  # keep: again
      os=macos
      os=linux, os=macos  # keep
      os=linux, os=macos

      """
    expect checked("os: linux, macos\n[exclude]\n{rules}") == CommandResult {
      exit_code: 1,
      stdout: """
        Dead rules: 2
          line 6: os=linux, os=macos
          line 7: os=linux, os=macos
        Covered rules: 1
          line 5: os=macos
            covered by line 3: os=macos
        Redundant rules: 0
        Remaining jobs: 1 of 2

        """,
    }
  })
}

test "later marked rules stay, and make earlier ones redundant" with scenarios {
  with_tool(() => {
    rules = """
      os=macos, node=20
      os=macos, arch=x64  # keep
      os=macos, node=22
      os=macos, arch=arm64  # keep

      """
    expect checked(three_axis_head + rules) == CommandResult {
      exit_code: 1,
      stdout: """
        Dead rules: 0
        Covered rules: 0
        Redundant rules: 2
          line 5: os=macos, node=20
            also removed by lines 6, 8
          line 7: os=macos, node=22
            also removed by lines 6, 8
        Remaining jobs: 4 of 8

        """,
    }
  })
}

test "marked rules make a broader one redundant, which still covers another" with scenarios {
  with_tool(() => {
    rules = """
      os=macos, arch=x64  # keep
      os=macos
      os=macos, node=20
      os=macos, arch=arm64  # keep

      """
    expect checked(three_axis_head + rules) == CommandResult {
      exit_code: 1,
      stdout: """
        Dead rules: 0
        Covered rules: 1
          line 7: os=macos, node=20
            covered by line 6: os=macos
        Redundant rules: 1
          line 6: os=macos
            also removed by lines 5, 8
        Remaining jobs: 4 of 8

        """,
    }
  })
}

test "deleting leaves a marked rule alone, with its comment" with scenarios {
  with_tool(() => {
    staying = "{three_axis_head}os=macos\nos=macos, node=20  # keep: slow\n"
    write_file("matrix", "{staying}os=macos, node=22  # old\n")
    expect run_command("matrix", input: "d\na\n").exit_code == 0
    expect read_file("matrix") == staying
  })
}

test "a marked rule that's dead is listed, but isn't needless" with scenarios {
  with_tool(() => {
    staying = "{three_axis_head}node=20, node=22  # keep\n"
    expect checked(staying) == CommandResult {
      stdout: """
        Dead rules: 1
          line 5: node=20, node=22
        Covered rules: 0
        Redundant rules: 0
        Remaining jobs: 8 of 8

        """,
    }

    write_file("matrix", "{staying}node=20, node=22\n")
    ran = run_command("matrix", input: "d\na\n")
    expect ran.stderr.starts_with(long_question)
      and ran.stderr.ends_with("{short_question}Saved.\n")
    expect read_file("matrix") == staying
  })
}

test "a marked rule with an unknown value fails --check, and can't be saved" with scenarios {
  with_tool(() => {
    expect checked("{three_axis_head}node=18  # keep\n") == CommandResult {
      exit_code: 1,
      stderr: "Rejected rules: 1\n  line 5: node=18\n    the axis \"node\" has no value \"18\"\n",
    }

    write_file("matrix", three_axis_head)
    will_type(["node=18  # keep\n"])
    expect run_command("matrix", input: "a\n").exit_code == 1
    expect read_file("matrix") == three_axis_head
  })
}
