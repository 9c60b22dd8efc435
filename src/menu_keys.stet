// Stands between a menu and the terminal. By itself, the menu would take keys that were pressed
// before it appeared, and would ignore an Esc with another key right behind it, as an Alt key.
import screen_io { ScreenIo }
import system
import tasks
import extra/prompt
import extra/tui

const ctrl_c = 3

// A key that's held down repeats faster than this, so the menu waits until it's let go.
const quiet_time = 100ms

// Like `menu.select()`, but it fails with Interrupted wherever the keys mean quit.
pub fn select(edit menu: prompt.Menu) -> Size? {
  with Keys = KeyState {}, ScreenIo = KeyFilter {} { menu.select() }
}

type KeyFilter {}

KeyFilter is ScreenIo {
  forward size, palette, is_full_screen, hold, release, write, wait_for_resize, suspend

  fn draw(self, text: Str) -> ScreenIo.draw {
    if Keys.stage() is :not_drawn { Keys.set_stage(drop_early_keys()) }
    ScreenIo.draw(text)
  }

  fn read(self, max_bytes: Size) -> ScreenIo.read {
    match Keys.stage() {
      :not_drawn => :timed_out  // The menu looks for keys before it first draws.
      :drawn => read_until_escape(max_bytes)
      :quit => :closed
    }
  }
}

// Returns the stage that comes next.
fn drop_early_keys() -> Stage {
  loop {
    :bytes(early) = tasks.limit_waits(quiet_time, () => ScreenIo.read(4096)) else return :drawn
    if early.has(ctrl_c) { return :quit }
  }
}

// The input ends at Esc, so the menu never gets what's behind it.
fn read_until_escape(max_bytes: Size) -> ScreenIo.read {
  input = tasks.limit_waits(Keys.time_to_finish_key(), () => ScreenIo.read(max_bytes))
  if input is :bytes(bytes) {
    Keys.add(bytes, Clock.monotonic())
  } else {
    Keys.pause(Clock.monotonic())
  }

  if Keys.stage() is :quit { :closed } else { input }
}

type Stage = not_drawn | drawn | quit

// The menu's tasks share this. It's apart from KeyFilter, since a shared provider can't wait.
shared port Keys = KeyState { stage, set_stage, time_to_finish_key, add, pause }

type KeyState {
  current: Stage = :not_drawn,
  parser: tui.InputParser = tui.InputParser.new(system.no_limit),
  last_input: MonotonicTime? = none,
}

fn KeyState.stage(self) -> Stage { @current }

fn KeyState.set_stage(edit self, stage: Stage) { @current = stage }

// An arrow is sent as Esc and more bytes, so only a pause can tell the two apart.
fn KeyState.time_to_finish_key(self) -> Duration { @parser.next_timeout() else forever }

fn KeyState.add(edit self, bytes: [u8], now: MonotonicTime) {
  @last_input = now
  @parser.push(bytes)
  @quit_at_escape()
}

fn KeyState.pause(edit self, now: MonotonicTime) {
  if @last_input is some(since) and now - since >= @time_to_finish_key() {
    @parser.flush()
    @quit_at_escape()
  }
}

fn KeyState.quit_at_escape(edit self) {
  while @parser.next_without_alt() is some(event) {
    if is_escape(event) { @current = :quit }
  }
}

// Esc and a character such as O can begin a sequence. If no more comes, they're read as an Alt key,
// and if the rest names no key, as unknown. Only an unknown one with [ is taken for the terminal's.
fn is_escape(event: tui.Event) -> Bool {
  match event {
    :key(:escape, _) => true
    :key(:char(_), held) => held.has_alt
    :unknown(bytes) => bytes.starts_with("\u{1b}") and not bytes.starts_with("\u{1b}[")
    else => false
  }
}
