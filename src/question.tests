import server/scenarios { becomes_true, run_command, start_command }

// Asks once, and prints the answer. An argument says what kind of report it follows.
fn main() -> u8 {
  choices: List<Choice> = match Env.args() {
    ["rejected"] => [:edit_again, :quit]
    ["needless"] => copy Choice.all
    else => [:accept, :edit_again, :quit]
  }

  choice = ask(choices) catch _ { return 2 }
  Console.print(choice.name)
  0
}

test "the menu takes keys" with scenarios {
  scenarios.run(main, autostart: false, () => {
    for (keys, expected) in [
      ("\r", "accept"),
      ("\u{1b}[B\r", "edit_again"),
      ("\u{1b}[B\u{1b}[B\r", "quit"),
      ("\u{1b}", "quit"),
      ("\u{3}", "quit"),
    ] {
      process = start_command("", has_terminal: true)
      expect becomes_true(1s, () => process.terminal_output().contains("Quit without saving"))
      process.type_text(keys)
      expect process.wait_for_exit(5s) == 0
      expect process.terminal_output().trim().ends_with(expected)
    }
  })
}

test "the menu has only the choices that are offered" with scenarios {
  scenarios.run(main, autostart: false, () => {
    (keys, expected) = each(("\r", "edit_again"), ("\u{1b}[B\r", "quit"))
    process = start_command("rejected", has_terminal: true)
    expect becomes_true(1s, () => process.terminal_output().contains("Quit without saving"))
    process.type_text(keys)
    expect process.wait_for_exit(5s) == 0
    expect process.terminal_output().trim().ends_with(expected)
    expect not process.terminal_output().contains("Accept")
  })
}

test "in the menu, a choice's initial picks it" with scenarios {
  scenarios.run(main, autostart: false, () => {
    for (report, keys, expected) in [
      ("needless", "a", "accept"),
      ("needless", "e", "edit_again"),
      ("needless", "d", "delete"),
      ("needless", "q", "quit"),
      ("needless", "\u{1b}[B\u{1b}[B", "delete"),
      ("needless", "s", "accept"),
      ("", "a", "accept"),
      ("", "e", "edit_again"),
      ("", "q", "quit"),
      ("rejected", "e", "edit_again"),
      ("rejected", "q", "quit"),
      // When it isn't offered, d filters the menu as any letter does, but never accepts.
      ("", "d", "edit_again"),
      ("rejected", "d", "edit_again"),
    ] {
      process = start_command(report, has_terminal: true)
      expect becomes_true(1s, () => process.terminal_output().contains("Quit without saving"))
      process.type_text("{keys}\r")
      expect process.wait_for_exit(5s) == 0
      expect (report, keys, process.terminal_output().trim().ends_with(expected))
        == (report, keys, true)
    }
  })
}

test "without a terminal, it asks until a line names a choice" with scenarios {
  scenarios.run(main, autostart: false, () => {
    expect run_command("", input: "a\n").stdout == "accept\n"
    expect run_command("", input: "\nabort\n Edit \n").stdout == "edit_again\n"
    expect run_command("", input: "").stdout == "quit\n"
    expect run_command("rejected", input: "a\naccept\nq\n").stdout == "quit\n"
    expect run_command("needless", input: each("d\n", "delete\n")).stdout == "delete\n"
    expect run_command(each("", "rejected"), input: "d\ndelete\nq\n").stdout == "quit\n"
  })
}

test "without a terminal's menu, Ctrl-C means quit too" with scenarios {
  scenarios.run(main, autostart: false, () => {
    process = start_command("")
    expect becomes_true(1s, () => process.stderr().contains("Quit without saving"))
    process.type_text(each("", "a"))
    process.signal(:int)
    expect process.wait_for_exit(5s) == 0
    expect process.stdout() == "quit\n"
  })
}
