// An edit that isn't saved is printed, and is left in a copy of its own.
import tasks
import server/scenarios { becomes_true, read_file, run_command, start_command, write_file }
import ../main { named_copy, original, start_until_asked, temp_files, will_type, with_tool }

test "edits that aren't accepted are printed" with scenarios {
  with_tool(() => {
    will_type(["# an hour's work\nos=linux\n"])
    expect run_command("matrix", input: "q\n").stderr
      .ends_with("Your edited exclusions were:\n# an hour's work\nos=linux\nNothing was saved.\n")
  })
}

test "an edit outlives a terminal that's closed at the question" with scenarios {
  with_tool(() => {
    will_type(["# an hour's work\nos=linux\n"])
    process = start_until_asked()
    process.signal(:hup)
    expect process.wait_for_exit(10s) is not none
    expect read_file("matrix") == original
    expect temp_files() == ["# an hour's work\nos=linux\n"]
  })
}

test "however a run is stopped, its last edit is left in a file" with scenarios {
  with_tool(() => {
    last_edit = each("# second\narch=x64\n", "# rejected\nos=beos\n")
    will_type(["os=linux\n", last_edit])
    has_terminal = each(true, false)
    process = start_command("matrix", has_terminal: has_terminal)
    expect becomes_true(5s, () => process.stdout().contains("Remaining jobs"))
    process.type_text(if has_terminal { "e\r" } else { "e\n" })
    expect becomes_true(5s, () => read_file("shown2") is not none)
    _ = tasks.sleep(1s)

    process.signal(each(:int, :term, :hup, :quit, :kill))
    expect process.wait_for_exit(10s) is not none
    expect read_file("matrix") == original
    expect temp_files() == [last_edit]
  })
}

test "a later run that saves leaves an earlier run's copy alone" with scenarios {
  with_tool(() => {
    write_file("matrix", "os: linux, macos\n")
    will_type(["os=linux\n", "os=macos\n"])
    first = run_command("matrix", input: "q\n")
    expect run_command("matrix", input: "a\n").exit_code == 0
    expect read_file("matrix") == "os: linux, macos\n\n[exclude]\nos=macos\n"
    expect read_file(named_copy(first.stderr)) == "os=linux\n"
    expect temp_files() == ["os=linux\n"]
  })
}

test "two runs that quit each leave a copy of their own" with scenarios {
  with_tool(() => {
    write_file("matrix", "os: linux, macos\n")
    will_type(["os=linux\n", "os=macos\n"])
    first = run_command("matrix", input: "q\n")
    second = run_command("matrix", input: "q\n")
    expect read_file(named_copy(first.stderr)) == "os=linux\n"
    expect read_file(named_copy(second.stderr)) == "os=macos\n"
    expect temp_files().size == 2
  })
}

// What a run does. Only those that edit make a copy, but any of them could harm another's.
type Run =
  | edit_and_save
  | edit_and_quit
  | save_unchanged
  | quit_unchanged
  | editor_fails
  | list_jobs

type Runs = List<Run> where it.size <= 4

test "whatever later runs do, each edit that wasn't saved stays in its own copy" (later: Runs)
    with scenarios {
  with_tool(() => {
    var kept = List<(Text, Text)>(), round = 0
    for run in [Run.edit_and_quit] + later {
      if run is not :list_jobs { round += 1 }
      typed = "# edit {round}\nos=linux\n"
      if run is :edit_and_save | :edit_and_quit { write_file("typed{round}", typed) }
      if run is :editor_fails { write_file("fails{round}", "") }

      ran = run_command(
        if run is :list_jobs { "matrix --jobs" } else { "matrix" },
        input: if run is :edit_and_save | :save_unchanged { "a\n" } else { "q\n" },
      )
      if run is :edit_and_quit { kept.push((named_copy(ran.stderr), typed)) }

      for (path, text) in kept { expect read_file(path) == text }
      expect temp_files().size == kept.size
    }
  })
}
