// What the editor shows, and what comes back from it.
import server/scenarios { CommandResult, read_file, run_command, write_file }
import ../main {
  long_question, original, shown, start_until_asked, temp_files, two_axis_head, will_type,
  with_tool,
}

const example: [u8] = embed "../../example.matrix"

test "the example in README.md runs as it's shown" with scenarios {
  with_tool(() => {
    write_file("matrix", example)
    needed = "os=windows, arch=arm64  # no runners\n"
    will_type([
      "{needed}os=windows, arch=arm64, node=20\nos=macos, os=windows\nos=macos, node=20\n",
    ])
    process = start_until_asked()
    expect process.terminal_output().replace("\r\n", "\n").contains("""
      Removed jobs: 4
        os=macos, node=20, arch=x64
        os=macos, node=20, arch=arm64
        os=windows, node=20, arch=arm64
        os=windows, node=22, arch=arm64
      Dead rules: 1
        line 11: os=macos, os=windows
      Covered rules: 1
        line 10: os=windows, arch=arm64, node=20
          covered by line 9: os=windows, arch=arm64
      Redundant rules: 0
      Remaining jobs: 8 of 12
      """)

    process.type_text("d\r")
    expect process.wait_for_exit(1m) is none
    process.type_text("\r")
    expect process.wait_for_exit(5s) == 0
    expect read_file("matrix")
      == "os: linux, macos, windows\nnode: 20, 22\narch: x64, arm64\n\n[exclude]\n{needed}os=macos, node=20\n"
  })
}

test "the editor shows the axes above the rules, and accepting saves the edit" with scenarios {
  with_tool(() => {
    will_type(["# slow\narch=arm64\nos=linux, arch=arm64\nos=linux, os=macos\n"])
    ran = run_command("matrix", input: "a\n")
    (notice, some(asked)) = ran.stderr.cut('\n') else panic("nothing is asked")
    expect notice.starts_with("Until it's saved, your edit is kept in /tmp/exclusions-")
    expect temp_files().is_empty()
    expect CommandResult { ..ran, stderr: asked } == CommandResult {
      stdout: """
        Removed jobs: 2
          os=linux, arch=arm64
          os=macos, arch=arm64
        Dead rules: 1
          line 11: os=linux, os=macos
        Covered rules: 1
          line 10: os=linux, arch=arm64
            covered by line 9: arch=arm64
        Redundant rules: 0
        Remaining jobs: 2 of 4

        """,
      stderr: "{long_question}Saved.\n",
    }

    expect shown(1).contains("#|   os: linux, macos\n#|   arch: x64, arm64\n")
    expect shown(1).ends_with("\n# no runners\nos=macos, arch=x64\n")
    expect read_file("matrix")
      == "{two_axis_head}# slow\narch=arm64\nos=linux, arch=arm64\nos=linux, os=macos\n"
  })
}

test "the editor reopens with the last edit and its findings, until it's accepted" with scenarios {
  with_tool(() => {
    will_type(["os=linux\nos=linux\n", "os=macos\n"])
    expect run_command("matrix", input: "e\ne\na\n").exit_code == 0
    expect shown(2).contains("\nos=linux\nos=linux\n#| Dead rules: 0\n#| Covered rules: 1\n")
    expect shown(2).contains("#|   line 9: os=linux\n") and shown(2).lines()[9 - 1] == "os=linux"
    expect shown(3).contains("\nos=macos\n#| Dead rules: 0\n#| Covered rules: 0\n")
    expect read_file("shown4") is none
    expect read_file("matrix") == "{two_axis_head}os=macos\n"
  })
}

test "the reopened editor shows a redundant rule, which can be accepted" with scenarios {
  with_tool(() => {
    rules = "arch=x64\nos=linux\narch=arm64\n"
    will_type([rules])
    expect run_command("matrix", input: "e\na\n").exit_code == 0
    expect shown(2).ends_with("""
      #| Covered rules: 0
      #| Redundant rules: 1
      #|   line 9: os=linux
      #|     also removed by lines 8, 10
      #| Remaining jobs: 0 of 4

      """)
    expect read_file("matrix") == "{two_axis_head}{rules}"
  })
}

test "a bad rule that's already in the file can be mended" with scenarios {
  with_tool(() => {
    write_file("matrix", "{two_axis_head}os=beos\n")
    write_file("typed2", "os=linux\n")
    expect run_command("matrix", input: "e\na\n").exit_code == 0
    expect shown(2).contains("\nos=beos\n#| Rejected rules: 1\n")
    expect read_file("matrix") == "{two_axis_head}os=linux\n"
  })
}

test "comments in the file that look like the program's own are kept" with scenarios {
  with_tool(() => {
    commented = "{two_axis_head}#| os    | why        |\n#| macos | no runners |\nos=macos\n"
    write_file("matrix", commented)
    expect run_command("matrix", input: "a\n").exit_code == 0
    expect read_file("matrix") == commented
  })
}

// What a comment is made of, including all that could be mistaken for a marker or a line's edge.
table Piece       | text: Str {
  bar             | "|"
  hash            | "#"
  space           | " "
  cr              | "\r"
  byte_order_mark | "\u{feff}"
  heading         | "| The matrix's axes:"
}

type Comment = List<Piece> where it.size <= 3

test "whatever the comments are, the editor gives back the lines that were left alone" (
  comments: List<Comment>,
  has_cr_lf: Bool,
) with scenarios {
  with_tool(() => {
    ending = if has_cr_lf { "\r\n" } else { "\n" }
    var before = two_axis_head.replace("\n", ending)
    for pieces in comments {
      before.add("#{pieces.map(piece => piece.text).join("")}{ending}")
    }

    write_file("matrix", before)

    // The second round has the findings too.
    expect run_command("matrix", input: "e\na\n").exit_code == 0
    expect read_file("matrix") == before
  })
}

test "a run with no editor says to set one" with scenarios {
  with_tool(() => {
    expect run_command("EDITOR= matrix")
      == CommandResult { exit_code: 2, stderr: "exclusions: set VISUAL or EDITOR to your editor\n" }
  })
}

test "if the editor fails when it's reopened, the earlier edit is printed and not saved"
    with scenarios {
  with_tool(() => {
    will_type(["os=linux\n"])
    write_file("fails2", "")
    ran = run_command("matrix", input: "e\na\n")
    expect ran.exit_code == 2
    expect ran.stderr.ends_with("were:\nos=linux\nexclusions: the editor exited with code 1\n")
    expect read_file("matrix") == original
  })
}
