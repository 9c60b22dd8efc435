// A copy of the latest edit, for a run that's stopped before it can save or print it.
import codec
import io

// It names its own file, so that a caller can't point it at the matrix.
pub type EditCopy { path: Path }

// The name is random, since other runs and other users share the folder. No file is made yet.
pub fn EditCopy.new() -> EditCopy {
  EditCopy { path: "{io.temp_folder()}/exclusions-{codec.hex(Random.bytes(8))}.txt" }
}

pub fn EditCopy.write(self, lines: [Text]) {
  claim never uses files except [io.save_private]
  claim before io.save_private(path, _) { path == @path }
  claim if succeeds {
    last io.save_private(_, written) returned _
      and written == lines.flat_map(line => "{line}\n".bytes)
  }

  var text = ""
  for line in lines { text.add("{line}\n") }
  io.save_private(@path, text)
  io.print_error("Until it's saved, your edit is kept in {@path}")
}

// The matrix has been saved by now, so a copy that can't be removed isn't a failure.
pub fn EditCopy.discard(self) {
  claim never uses files except [io.remove]
  claim before io.remove(path, _) { path == @path }

  io.remove(@path, durable: false) catch e { io.print_error("Your edit's copy is left over: {e}") }
}
