// Tabs in a rule, which are kept in the file and quoted as spaces.
import server/scenarios { CommandResult, read_file, run_command, write_file }
import ../main { checked, shown, three_axis_head, will_type, with_tool }

const tabbed_rules = "os\t=\tmacos\nos=macos,\tnode=20\nnode=20,\t\tnode=22\t# old\n"

test "each tab in a quoted rule is shown as a space" with scenarios {
  with_tool(() => {
    expect checked("os: linux, macos\nnode: 20, 22\n[exclude]\n{tabbed_rules}") == CommandResult {
      exit_code: 1,
      stdout: """
        Dead rules: 1
          line 6: node=20,  node=22
        Covered rules: 1
          line 5: os=macos, node=20
            covered by line 4: os = macos
        Redundant rules: 0
        Remaining jobs: 2 of 4

        """,
    }
  })
}

test "my own lines keep their tabs, in the editor and in the file" with scenarios {
  with_tool(() => {
    write_file("matrix", three_axis_head)
    will_type([tabbed_rules])
    expect run_command("matrix", input: "e\na\n").exit_code == 0
    expect shown(2).contains("\n{tabbed_rules}#| Dead rules: 1\n#|   line 11: node=20,  node=22\n")
    expect read_file("matrix") == three_axis_head + tabbed_rules
  })
}
