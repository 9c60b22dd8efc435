import server/scenarios { becomes_true, run_command, start_command }

// Asks once, and prints the answer. With an argument, accepting isn't offered.
fn main() -> u8 {
  choices: List<Choice> = if Env.args().is_empty() { copy Choice.all } else { [:edit_again, :quit] }
  choice = ask(choices) catch _ { return 2 }
  Console.print(choice.name)
  0
}

test "the menu takes keys" with scenarios {
  scenarios.run(main, autostart: false, () => {
    for (keys, expected) in [
      ("\r", "accept"),
      ("\u{1b}[B\r", "edit_again"),
      ("\u{1b}[B\u{1b}[B\r", "quit"),
      ("\u{1b}", "quit"),
      ("\u{3}", "quit"),
    ] {
      process = start_command("", has_terminal: true)
      expect becomes_true(1s, () => process.terminal_output().contains("Quit without saving"))
      process.type_text(keys)
      expect process.wait_for_exit(5s) == 0
      expect process.terminal_output().trim().ends_with(expected)
    }
  })
}

test "the menu has only the choices that are offered" with scenarios {
  scenarios.run(main, autostart: false, () => {
    (keys, expected) = each(("\r", "edit_again"), ("\u{1b}[B\r", "quit"))
    process = start_command("rejected", has_terminal: true)
    expect becomes_true(1s, () => process.terminal_output().contains("Quit without saving"))
    process.type_text(keys)
    expect process.wait_for_exit(5s) == 0
    expect process.terminal_output().trim().ends_with(expected)
    expect not process.terminal_output().contains("Accept")
  })
}

test "without a terminal, it asks until a line names a choice" with scenarios {
  scenarios.run(main, autostart: false, () => {
    expect run_command("", input: "a\n").stdout == "accept\n"
    expect run_command("", input: "\nabort\n Edit \n").stdout == "edit_again\n"
    expect run_command("", input: "").stdout == "quit\n"
    expect run_command("rejected", input: "a\naccept\nq\n").stdout == "quit\n"
  })
}

test "without a terminal's menu, Ctrl-C means quit too" with scenarios {
  scenarios.run(main, autostart: false, () => {
    process = start_command("")
    expect becomes_true(1s, () => process.stderr().contains("Quit without saving"))
    process.type_text(each("", "a"))
    process.signal(:int)
    expect process.wait_for_exit(5s) == 0
    expect process.stdout() == "quit\n"
  })
}
