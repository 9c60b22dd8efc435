// Asks the maintainer what to do after a report.
import io
import screen_io
import sockets
import system
import terminal
import extra/prompt
import ./menu_keys

pub table Choice | label: Str {
  accept         | "Accept and save"
  edit_again     | "Edit again"
  delete         | "Delete the needless rules"
  quit           | "Quit without saving"
}

spec fn is_acceptance(line: [u8]) -> Bool {
  answer = line.utf8_lossy().trim().lower_ascii()
  answer == "a" or answer == "accept"
}

// Esc, Ctrl-C and the end of the input all mean quit.
pub fn ask(choices: [Choice]) -> Choice {
  claim if succeeds { result is :quit or choices.has(result) }

  // Nothing is accepted by default. It was picked in the menu, or else it was the last line typed.
  claim if succeeds and result is :accept {
    (last prompt.Menu.select returned some(picked) and choices.get(picked) == Choice.accept)
      or (last io.read_stdin_line returned some(line) and is_acceptance(line))
  }

  picked = from_menu(choices) catch e {
    match e {
      terminal.NoTerminal(_) => from_plain_lines(choices)
      screen_io.Interrupted(_) => none
      system.FsError(reason) => fail io.Error { path: "the terminal", reason }
    }
  }

  if picked is some(at) { choices[at] } else { :quit }
}

fn from_menu(choices: [Choice]) -> Size? {
  var menu = prompt.Menu.new("What next?", choices.map(choice => copy choice.label))
  terminal.prompt(screen => with screen_io.ScreenIo = screen { menu_keys.select(edit menu) })
}

// For a pipe or a dumb terminal. There's no default, so that a stray Enter can't accept.
fn from_plain_lines(choices: [Choice]) -> Size? {
  hints = choices.map(choice => "[{choice.label[..1].lower_ascii()}] {choice.label}")
  loop {
    io.print_error("What next? {hints.join("  ")}")
    line = try read_answer()
    answer = line.utf8_lossy().trim().lower_ascii()
    if choices.find_where(choice => choice.is_named(answer)) is some(at) { return at }
  }
}

// How long the read has to stop after Ctrl-C, before the signal ends the program. It stops at once,
// so this only has to be ample on a busy machine. It's no limit on the time taken to answer.
const interrupt_grace = 5s

// It's none at Ctrl-C or the end of the input.
fn read_answer() -> List<u8>? {
  (line, signal) = sockets.until_signal([:int], interrupt_grace, () => {
    io.read_stdin_line(system.no_limit) catch io.Error { reason: :canceled, .. } { none }
  })

  if signal is none { line } else { none }
}

// A choice goes by its label's first letter or first word.
fn Choice.is_named(self, answer: Str) -> Bool {
  word = @label.cut(' ').0.lower_ascii()
  answer == word or answer == word[..1]
}
