// Stands between a menu and the terminal, and keeps back the keys that mustn't answer it.
import screen_io { ScreenIo }
import tasks
import extra/prompt

const ctrl_c = 3

// A key that's held down repeats faster than this, so the menu waits until it's let go.
const quiet_time = 100ms

// Like `menu.select()`, but it fails with Interrupted wherever the keys mean quit.
pub fn select(edit menu: prompt.Menu) -> Size? {
  with Keys = KeyState {}, ScreenIo = KeyFilter {} { menu.select() }
}

type Stage = not_drawn | drawn | quit

// The menu's tasks share this. It's apart from KeyFilter, since a shared provider can't wait.
shared port Keys = KeyState { stage, set_stage }

type KeyState { current: Stage = :not_drawn }

fn KeyState.stage(self) -> Stage { @current }

fn KeyState.set_stage(edit self, stage: Stage) { @current = stage }

type KeyFilter {}

KeyFilter is ScreenIo {
  forward size, palette, is_full_screen, hold, release, write, wait_for_resize, suspend

  fn draw(self, text: Str) -> ScreenIo.draw {
    if Keys.stage() is :not_drawn { Keys.set_stage(drop_early_keys()) }
    ScreenIo.draw(text)
  }

  fn read(self, max_bytes: Size) -> ScreenIo.read {
    match Keys.stage() {
      :not_drawn => :timed_out  // The menu looks for keys before it first draws.
      :drawn => ScreenIo.read(max_bytes)
      :quit => :closed
    }
  }
}

// Returns the stage that comes next.
fn drop_early_keys() -> Stage {
  loop {
    :bytes(early) = tasks.limit_waits(quiet_time, () => ScreenIo.read(4096)) else return :drawn
    if early.has(ctrl_c) { return :quit }
  }
}
