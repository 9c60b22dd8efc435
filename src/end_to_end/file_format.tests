// Which files are refused, and which are good though they may not look it.
import server/scenarios { CommandResult, read_file, read_file_bytes, run_command, write_file }
import ../main { with_tool }

// In every mode, with an answer waiting.
fn expect_file_is_refused(name: Str, message: Str) {
  for option in ["", " --jobs", " --check"] {
    expect run_command(name + option, input: "a\n")
      == CommandResult { exit_code: 2, stderr: "exclusions: {message}\n" }
    expect read_file("shown1") is none
  }
}

fn expect_refusal(contents: [u8], message: Str) {
  write_file("matrix", contents)
  expect_file_is_refused("matrix", message)
  expect read_file_bytes("matrix") == contents
}

test "a file that isn't a matrix is refused" with scenarios {
  with_tool(() => {
    expect_file_is_refused("absent", `"absent": no such file or folder`)
    expect_refusal([0xff], `"matrix": it isn't UTF-8 text`)
    expect_refusal("", "there are no axes")
    expect_refusal("os: a\nos: b\n", `line 2: there's already an axis "os"`)
    expect_refusal("# CI\nos: a, b, a\n", `line 2: the value "a" is listed twice`)
    expect_refusal(
      "os: a\nos=a\n",
      `line 2: expected an axis, as in "os: linux, macos", or the line [exclude]`,
    )
  })
}

test "a repeated value or axis, or a lack of axes, is refused before any rule is read"
    with scenarios {
  with_tool(() => {
    expect_refusal(
      "os: linux, macos\nnode: 20, 22, 20\n[exclude]\nos=beos\n",
      `line 2: the value "20" is listed twice`,
    )
    expect_refusal("os: linux\n\n# more\nos: macos\n", `line 4: there's already an axis "os"`)
    expect_refusal("# nothing yet\n[exclude]\nos=linux\n", "there are no axes")
  })
}

test "an axis with no values is refused before anything is printed or edited" with scenarios {
  with_tool(() => {
    hint = " (a # after a space begins a comment)"
    for (text, message) in [
      (
        "os: linux, macos\ncolor: #fff, #000\n[exclude]\nos=macos\n",
        "line 2: the axis \"color\" has no values{hint}",
      ),
      ("# ci\r\nos: linux, macos\r\ngpu:  \r\n", `line 3: the axis "gpu" has no values`),
      (
        "os: linux\ngpu:\ntpu:\nos: macos\n[exclude]\ncpu=x\n",
        `line 2: the axis "gpu" has no values`,
      ),
      ("os: linux, macos\ngpu:\n[exclude]\ngpu=a100\n", `line 2: the axis "gpu" has no values`),
    ] {
      expect_refusal(text, message)
    }
  })
}

test "a list that's pasted from YAML is refused" with scenarios {
  with_tool(() => {
    fault = "has its values in brackets (leave out the [ and ])"
    expect_refusal("os: [ubuntu, windows]\nnode: [20, 22]\n", "line 1: the axis \"os\" {fault}")
    expect_refusal(
      "os: linux, macos\nnode: [ 20 ]  # from ci.yml\n[exclude]\nos=beos\n",
      "line 2: the axis \"node\" {fault}",
    )
  })
}

test "brackets that aren't around the whole list are part of a value" with scenarios {
  with_tool(() => {
    head = "pkg: app[gpu], app[cpu]\ntag: [old], new\n[exclude]\n"
    write_file("matrix", "{head}pkg=app[gpu], tag=[old]\n")
    expect run_command("matrix --jobs") == CommandResult {
      stdout: "pkg=app[gpu], tag=new\npkg=app[cpu], tag=[old]\npkg=app[cpu], tag=new\n",
    }
  })
}

fn on_off_axes(count: Size) -> Text { List.filled_by(count, at => "f{at + 1}: on, off\n").join("") }

test "a matrix with too many jobs is refused, after a bad axis and before a bad rule"
    with scenarios {
  with_tool(() => {
    too_many = "the matrix has more than 2000000 jobs"
    expect_refusal("{on_off_axes(21)}[exclude]\nf1=on\n", too_many)
    expect_refusal("{on_off_axes(64)}[exclude]\nf1=maybe\n", too_many)
    expect_refusal("{on_off_axes(64)}gpu:\n", `line 65: the axis "gpu" has no values`)
    expect_refusal(
      "os: linux, macos\nnode: [ 20 ]  # from ci.yml\n{on_off_axes(21)}[exclude]\nos=beos\n",
      `line 2: the axis "node" has its values in brackets (leave out the [ and ])`,
    )
  })
}

test "a value can begin with #, and one value is enough" with scenarios {
  with_tool(() => {
    head = "os: linux, macos\ncolor:#fff,#000\ngpu: none  # for now\n[exclude]\n"
    write_file("matrix", "{head}os=macos, color=#000\n")
    expect run_command("matrix --jobs") == CommandResult {
      stdout: """
        os=linux, color=#fff, gpu=none
        os=linux, color=#000, gpu=none
        os=macos, color=#fff, gpu=none

        """,
    }
  })
}

test "a file can have a byte order mark, CR LF, and no [exclude] or last line ending"
    with scenarios {
  with_tool(() => {
    write_file("matrix", "\u{feff}os: linux, macos\r\nnode: 20, 22")
    expect run_command("matrix --jobs") == CommandResult {
      stdout: "os=linux, node=20\nos=linux, node=22\nos=macos, node=20\nos=macos, node=22\n",
    }
  })
}

test "a name can have a space, and a value can have #, : or =" with scenarios {
  with_tool(() => {
    write_file(
      "matrix",
      """
        lang: c#, f#  # both
        base image: node:20, Windows 11
        flag: -std=c11
        [exclude]  # see the wiki
        lang=c#, base image = Windows 11
        flag=-std=c11, lang=f#, base image=node:20

        """,
    )
    expect run_command("--jobs matrix") == CommandResult {
      stdout: """
        lang=c#, base image=node:20, flag=-std=c11
        lang=f#, base image=Windows 11, flag=-std=c11

        """,
    }
  })
}
