// Deleting the needless rules.
import server/scenarios { becomes_true, read_file, run_command, write_file }
import ../main {
  long_question, named_copy, short_question, start_until_asked, temp_files, three_axis_head,
  will_type, with_tool,
}

const apple_rules = "# Apple\nos=macos, arch=x64\nnode=20, arch=arm64  # no build\n\n"
const old_rule = "os=macos, node=20  # old\n"

test "deleting takes out the needless line, reports again, and saves on acceptance" with scenarios {
  with_tool(() => {
    ending = each("\n", "\r\n")
    write_file("matrix", "{three_axis_head}{apple_rules}{old_rule}".replace("\n", ending))
    ran = run_command("matrix", input: "d\na\n")
    same = """
      Removed jobs: 4
        os=linux, node=20, arch=arm64
        os=macos, node=20, arch=x64
        os=macos, node=20, arch=arm64
        os=macos, node=22, arch=x64
      Dead rules: 0
      Covered rules: 0
      """
    expect ran.exit_code == 0
    expect ran.stdout == """
      {same}
      Redundant rules: 1
        line 13: os=macos, node=20
          also removed by lines 10, 11
      Remaining jobs: 4 of 8
      {same}
      Redundant rules: 0
      Remaining jobs: 4 of 8

      """
    expect ran.stderr.starts_with(long_question)
    expect ran.stderr.ends_with("{short_question}Saved.\n")
    expect read_file("matrix") == "{three_axis_head}{apple_rules}".replace("\n", ending)
    expect read_file("shown2") is none and temp_files().is_empty()
  })
}

test "quitting after a deletion leaves the file alone, and keeps a copy" with scenarios {
  with_tool(() => {
    write_file("matrix", "{three_axis_head}{old_rule}{apple_rules}")
    ran = run_command("matrix", input: each("d\nq\n", "delete\n", "d\nd\ne\nq\n"))
    expect ran.exit_code == 1 and ran.stderr.ends_with("were:\n{apple_rules}Nothing was saved.\n")
    expect read_file("matrix") == "{three_axis_head}{old_rule}{apple_rules}"
    expect temp_files() == [apple_rules] and read_file(named_copy(ran.stderr)) == apple_rules
  })
}

test "the copy is up to date after a deletion that undoes the edit" with scenarios {
  with_tool(() => {
    write_file("matrix", "{three_axis_head}{apple_rules}")
    will_type(["{apple_rules}{old_rule}"])
    expect run_command("matrix", input: "d\nq\n").exit_code == 1
    expect temp_files() == [apple_rules]
  })
}

test "a deletion isn't offered if no rule is needless, or any is rejected" with scenarios {
  with_tool(() => {
    // The first round has a needless rule, which the second mustn't remember.
    will_type([
      "os=linux\nos=linux\n",
      each("os=linux\narch=x64\n", "os=linux\nos=linux\nos=beos\n"),
    ])
    ran = run_command("matrix", input: "e\nd\ndelete\nq\n")
    expect ran.exit_code == 1
    expect ran.stderr.count("What next?") == 4 and ran.stderr.count("[d]") == 1
    expect temp_files() == [read_file("typed2") else panic("it was typed")]
  })
}

test "a deletion isn't saved over what another maintainer saved first" with scenarios {
  with_tool(() => {
    write_file("matrix", "{three_axis_head}{apple_rules}{old_rule}")
    write_file("typed2", "os=linux\n")
    first = start_until_asked()
    second = start_until_asked()
    first.type_text("d\r")
    expect becomes_true(5s, () => first.terminal_output().contains("Redundant rules: 0"))
    second.type_text("a\r")
    expect second.wait_for_exit(5s) == 0
    first.type_text("a\r")
    expect first.wait_for_exit(5s) == 2
    expect read_file("matrix") == "{three_axis_head}os=linux\n"
    expect temp_files() == [apple_rules]
  })
}
