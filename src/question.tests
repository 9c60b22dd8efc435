import tasks
import server/scenarios { HostProcess, becomes_true, run_command, start_command }

with scenarios

// Asks once, and prints the answer. An argument says what kind of report it follows.
fn main() -> u8 {
  choices: List<Choice> = match Env.args() {
    ["rejected"] => [:edit_again, :quit]
    ["needless"] => copy Choice.all
    else => [:accept, :edit_again, :quit]
  }

  choice = ask(choices) catch _ { return 2 }
  Console.print(choice.name)
  0
}

fn with_question(scene: fn()) { scenarios.run(main, autostart: false, scene) }

fn has_menu(process: HostProcess) -> Bool {
  process.terminal_output().contains("Quit without saving")
}

// `report` is the argument for main above.
fn start_menu(report: Str = "") -> HostProcess {
  process = start_command(report, has_terminal: true)
  expect becomes_true(1s, () => has_menu(process))
  process
}

fn expect_answer(process: HostProcess, expected: Choice) {
  expect process.wait_for_exit(5s) == 0
  expect process.terminal_output().trim().ends_with(expected.name)
}

test "the menu takes keys" {
  with_question(() => {
    (keys, expected) = each(
      ("\r", Choice.accept),
      ("\u{1b}[B\r", :edit_again),
      ("\u{1b}[B\u{1b}[B\r", :quit),
      ("\u{1b}", :quit),
      ("\u{3}", :quit),
    )
    process = start_menu()
    process.type_text(keys)
    expect_answer(process, expected)
  })
}

test "the menu has only the choices that are offered" {
  with_question(() => {
    (keys, expected) = each(("\r", Choice.edit_again), ("\u{1b}[B\r", :quit))
    process = start_menu("rejected")
    process.type_text(keys)
    expect_answer(process, expected)
    expect not process.terminal_output().contains("Accept")
  })
}

test "in the menu, a choice's initial picks it" {
  with_question(() => {
    (report, keys, expected) = each(
      ("needless", "a", Choice.accept),
      ("needless", "e", :edit_again),
      ("needless", "d", :delete),
      ("needless", "q", :quit),
      ("needless", "\u{1b}[B\u{1b}[B", :delete),
      ("needless", "s", :accept),
      ("", "a", :accept),
      ("", "e", :edit_again),
      ("", "q", :quit),
      ("rejected", "e", :edit_again),
      ("rejected", "q", :quit),
      // When it isn't offered, d filters the menu as any letter does, but never accepts.
      ("", "d", :edit_again),
      ("rejected", "d", :edit_again),
    )
    process = start_menu(report)
    process.type_text("{keys}\r")
    expect_answer(process, expected)
  })
}

table Key   | text: Str {
  enter     | "\r"
  line_feed | "\n"
  space     | " "
  a         | "a"
  q         | "q"
  down      | "\u{1b}[B"
  escape    | "\u{1b}"
  ctrl_d    | "\u{4}"
  paste     | "\u{1b}[200~"
}

type PauseMs = Int where 0 <= it <= 120

// Presses each key after its pause, and stops early if the menu appears.
fn press_before_menu(process: HostProcess, presses: [(PauseMs, Key)]) {
  for (pause, key) in presses {
    _ = tasks.sleep(Duration.from_ms(pause))

    // If the menu is due at this very instant, it goes first, since a tie isn't "before".
    _ = tasks.sleep(0s)
    if has_menu(process) { return }
    process.type_text(key.text)
  }
}

test "the menu ignores whatever is pressed before it appears, and takes the later answer" (
  early: List<(PauseMs, Key)>,
  answer: Choice,
) {
  with_question(() => {
    process = start_command("needless", has_terminal: true)
    press_before_menu(process, early)
    expect process.wait_for_exit(1m) is none and has_menu(process)

    process.type_text("\u{1b}[B".repeat(Int(answer)) + "\r")
    expect_answer(process, answer)
  })
}

test "an Enter is ignored up to the last moment before the menu appears" {
  with_question(() => {
    process = start_command("", has_terminal: true)
    press_before_menu(process, [(each(95..=105), :enter)])
    expect process.wait_for_exit(1m) is none and has_menu(process)
  })
}

test "an Enter that's held from before the menu answers nothing" {
  with_question(() => {
    process = start_command("", has_terminal: true)
    for _ in 0..50 {
      process.type_text("\r")
      _ = tasks.sleep(30ms)
    }

    expect process.wait_for_exit(1m) is none and has_menu(process)
  })
}

test "Ctrl-C quits even just before the menu appears, and among other keys" {
  with_question(() => {
    process = start_command("", has_terminal: true)
    _ = tasks.sleep(50ms)
    expect not has_menu(process)
    process.type_text(each("\u{3}", " \r\u{3}\r", "\u{1b}\u{3}"))
    expect_answer(process, :quit)
  })
}

test "Esc quits by itself, whichever key is right behind it" {
  with_question(() => {
    for behind in List.filled_by(128, code => "{Char(u8(code))}") + ["é", "\u{1b}[A"] {
      for enter in ["", "\r"] {
        process = start_menu()
        process.type_text("\u{1b}{behind}{enter}")
        expect (behind, enter, process.wait_for_exit(200ms)) == (behind, enter, some(0))
        expect_answer(process, :quit)
      }
    }
  })
}

test "nothing is accepted after Esc, whatever is pressed around it, at any pace" (
  before: List<Key>,
  after: List<(PauseMs, Key)>,
) {
  with_question(() => {
    process = start_menu()

    // An earlier Enter would be the answer, and what's inside a paste isn't a key.
    for key in before {
      if key is not :enter | :line_feed | :paste { process.type_text(key.text) }
    }

    process.type_text("\u{1b}")
    for (pause, key) in after + [(0, Key.enter)] {
      _ = tasks.sleep(Duration.from_ms(pause))
      process.type_text(key.text)
    }

    expect_answer(process, :quit)
  })
}

// Up is sent as one of these and then A, with no pause.
test "Esc and the start of an arrow quit, if the rest is late or isn't a key" {
  with_question(() => {
    (start, pause, rest) = each(("O", 60ms, "A"), ("[", 60ms, "A"), ("O", 0s, "q"), ("P", 0s, "1"))
    process = start_menu()
    process.type_text("\u{1b}{start}")
    _ = tasks.sleep(pause)
    process.type_text("{rest}\r")
    expect_answer(process, :quit)
  })
}

test "the keys that a terminal sends as Esc and more don't quit" {
  with_question(() => {
    for (keys, expected) in [
      ("\u{1b}[B", Choice.edit_again),
      ("\u{1b}OB", :edit_again),
      ("\u{1b}[A\u{1b}OA", :edit_again),
      ("\u{1b}[6~\u{1b}[5~", :accept),
      ("\u{1b}[C\u{1b}[D\u{1b}[H\u{1b}[3~\u{1b}OP\u{1b}[1;3C\u{1b}[E", :accept),
      ("\u{1b}[200~edit\u{1b}[201~", :edit_again),
    ] {
      // Over a slow connection, the bytes of one key can come apart.
      for pause in [0s, 20ms] {
        process = start_menu()
        for byte in "{keys}\r".bytes {
          process.type_bytes([byte])
          _ = tasks.sleep(pause)
        }

        expect_answer(process, expected)
      }
    }
  })
}

test "without a terminal, the question is asked until a line names a choice" {
  with_question(() => {
    expect run_command("", input: "a\n").stdout == "accept\n"
    expect run_command("", input: "\nabort\n Edit \n").stdout == "edit_again\n"
    expect run_command("", input: "").stdout == "quit\n"
    expect run_command("rejected", input: "a\naccept\nq\n").stdout == "quit\n"
    expect run_command("needless", input: each("d\n", "delete\n")).stdout == "delete\n"
    expect run_command(each("", "rejected"), input: "d\ndelete\nq\n").stdout == "quit\n"
  })
}

test "without a terminal's menu, Ctrl-C means quit too" {
  with_question(() => {
    process = start_command("")
    expect becomes_true(1s, () => process.stderr().contains("Quit without saving"))
    process.type_text(each("", "a"))
    process.signal(:int)
    expect process.wait_for_exit(5s) == 0
    expect process.stdout() == "quit\n"
  })
}
