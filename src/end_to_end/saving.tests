// When the file is saved, and when it's left alone.
import io
import tasks
import server/scenarios { check_all_or_nothing, read_file, run_command, start_command, write_file }
import ../main {
  original, start_until_asked, temp_files, two_axis_head, will_type, with_tool,
  with_tool_and_editor,
}

test "nothing is saved without acceptance" with scenarios {
  with_tool(() => {
    will_type(["os=linux\n"])
    expect run_command("matrix", input: each("q\n", "e\nq\n", "\n", "")).exit_code == 1
    expect read_file("matrix") == original
  })
}

test "an unknown axis or value can't be accepted" with scenarios {
  with_tool(() => {
    will_type([each("cpu=arm\n", "os=linux\nos=beos\n", "#|   os: beos\nos=beos\n")])
    ran = run_command("matrix", input: "a\naccept\n")
    expect ran.exit_code == 1 and ran.stdout.starts_with("Rejected rules: 1\n")
    expect read_file("matrix") == original
  })
}

test "accepting the same rules leaves the file's bytes alone" with scenarios {
  with_tool(() => {
    write_file("matrix", "os: linux")
    ran = run_command("matrix", input: "a\n")
    expect ran.exit_code == 0 and ran.stderr.ends_with("Saved.\n")
    expect read_file("matrix") == "os: linux"
  })
}

test "keys that are pressed before the menu appears are ignored" with scenarios {
  with_tool(() => {
    will_type(["os=linux\n"])
    process = start_command("matrix", has_terminal: true)
    process.type_text(each(" \r", "\u{1b}q\r", "cd\r", "q"))
    expect process.wait_for_exit(1m) is none
    expect process.terminal_output().contains("Accept and save")
    expect read_file("matrix") == original

    process.type_text("\r")
    expect process.wait_for_exit(5s) == 0
    expect read_file("matrix") == "{two_axis_head}os=linux\n"
  })
}

test "Esc with q right behind it quits, and a later Enter saves nothing" with scenarios {
  with_tool(() => {
    will_type(["os=linux\n"])
    process = start_until_asked()
    process.type_text("\u{1b}q")
    _ = tasks.sleep(each(0s, 1s))
    process.type_text("\r")
    expect process.wait_for_exit(5s) == 1
    expect process.terminal_output().trim().ends_with("Nothing was saved.")
    expect read_file("matrix") == original
  })
}

test "of two maintainers at once, the second to accept overwrites nothing" with scenarios {
  with_tool(() => {
    will_type(["os=linux\n", "# second\narch=x64\n"])
    first = start_until_asked()
    second = start_until_asked()
    expect read_file("matrix") == original

    first.type_text("\r")
    expect first.wait_for_exit(5s) == 0
    second.type_text("\r")
    expect second.wait_for_exit(5s) == 2
    expect second.terminal_output().contains("# second")
    expect read_file("matrix") == "{two_axis_head}os=linux\n"
  })
}

test "if two maintainers accept in the same instant, just one is saved" with scenarios {
  with_tool(() => {
    typed: [Str] = ["os=linux\n", "arch=x64\n"]
    will_type(typed)
    processes = [start_until_asked(), start_until_asked()]
    for process in processes { process.type_text("\r") }

    codes = processes.map(process => process.wait_for_exit(1m) else panic("it ends"))
    expect codes.sorted() == [0, 2]
    expect read_file("matrix") == "{two_axis_head}{typed[codes.find(0) else panic("one is saved")]}"
    expect temp_files() == [typed[codes.find(2) else panic("one is refused")]]
  })
}

test "rules aren't saved against axes that changed during the edit" with scenarios {
  with_tool(() => {
    will_type(["os=macos\n"])
    process = start_until_asked()
    write_file("matrix", "os: linux\n")
    process.type_text("\r")
    expect process.wait_for_exit(5s) == 2
    expect read_file("matrix") == "os: linux\n"
  })
}

// A run that was killed may have left its draft beside the new one.
fn replace_drafts(text: Str) {
  for name in io.list_names("/tmp") {
    if name.ends_with(".conf") { io.save("/tmp/{name}", text, durable: false) }
  }
}

test "whatever fails, the file has the old rules or the new ones" with scenarios {
  // The faults hit the editor too, so it makes its change in one step.
  with_tool_and_editor(
    () => replace_drafts("os=linux\n"),
    () => {
      check_all_or_nothing("matrix", input: "a\n", ignored_files: ["/tmp"])
      expect read_file("matrix") == "{two_axis_head}os=linux\n"
    },
  )
}
