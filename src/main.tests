// These tests run the real main on a simulated machine, with a terminal.
import file_details
import extra/tui
import server/scenarios {
  HostProcess, becomes_true, read_file, run_command, set_disk_fault, start_command, wait,
  write_file,
}
import ./helpers/articles { street_fair }

fn in_june(story: fn()) {
  scenarios.run(main, autostart: false, files: [("june/fair.txt", street_fair)], story)
}

fn screen(program: HostProcess) -> Text {
  var pane = tui.Pane.new(80, 24, 0)
  _ = pane.push(program.terminal_output().bytes)
  pane.frame(0).text()
}

// Types the keys, and waits for the screen to show the text.
fn press(program: HostProcess, keys: Str, expected: Str) {
  program.type_text(keys)
  expect becomes_true(2s, () => screen(program).contains(expected))
}

fn open(expected: Str) -> HostProcess {
  program = start_command("june", has_terminal: true)
  expect becomes_true(2s, () => screen(program).contains(expected))
  program
}

fn quit(program: HostProcess) {
  program.type_text("q")
  expect program.wait_for_exit(5s) == 0
}

test "the layout is there the next time, and the article's file is untouched" with scenarios {
  in_june(() => {
    first = open("Page 1 of 1")
    press(first, "a\r\rnLost cat\r\rp", "Page 2 of 2")
    quit(first)

    second = open("Page 1 of 2")
    expect screen(second).contains("Lost cat") and screen(second).contains("Street fair")
    quit(second)
    expect read_file("june/fair.txt") == street_fair
  })
}

test "Ctrl-C and SIGTERM save, and a kill loses only the last moment" with scenarios {
  in_june(() => {
    first = open("Page 1 of 1")
    first.type_text("p\x03")
    expect first.wait_for_exit(5s) == 130

    second = open("Page 1 of 2")
    press(second, "p", "Page 2 of 3")
    second.signal(:term)
    _ = second.wait_for_exit(5s)

    third = open("Page 1 of 3")
    press(third, "p", "Page 2 of 4")
    wait(1s)
    third.signal(:kill)
    _ = third.wait_for_exit(5s)
    quit(open("Page 1 of 4"))
  })
}

test "a second copy is turned away while the first is open" with scenarios {
  in_june(() => {
    first = open("Page 1 of 1")
    second = start_command("june", has_terminal: true)
    press(first, "p", "Page 2 of 2")
    expect second.wait_for_exit(5s) == 1 and screen(second).contains("open in another window")
    quit(first)
    quit(open("Page 1 of 2"))
  })
}

test "a full disk is reported, and the layout is saved once there's room" with scenarios {
  in_june(() => {
    program = open("Page 1 of 1")
    set_disk_fault(:full)
    press(program, "p", "NOT SAVED")
    press(program, "q", "Ctrl-C leaves anyway")
    set_disk_fault(:ok)
    expect becomes_true(2s, () => not screen(program).contains("NOT SAVED"))
    quit(program)
    quit(open("Page 1 of 2"))
  })
}

test "a layout that can't be saved is printed at the end" with scenarios {
  in_june(() => {
    program = open("Page 1 of 1")
    set_disk_fault(:full)
    program.type_text("p\x03")
    expect program.wait_for_exit(5s) == 1 and screen(program).contains(`"pages": 2`)
    set_disk_fault(:ok)
  })
}

test "a damaged layout is left alone" with scenarios {
  in_june(() => {
    write_file("june/issue.json", "shopping list")
    result = run_command("june")
    expect result.exit_code == 1 and result.stderr.contains("issue.json isn't a valid layout")
    expect read_file("june/issue.json") == "shopping list"
  })
}

test "it says so if there's no folder or no terminal" with scenarios {
  in_june(() => {
    (arguments, complaint) =
      each(("july", "can't open the folder"), ("june", "can't use the terminal"))
    result = run_command(arguments)
    expect result.exit_code == 1 and result.stderr.contains(complaint)
  })
}

test "the articles are read again at the start, and one whose file has gone is kept"
    with scenarios {
  in_june(() => {
    first = open("Page 1 of 1")
    press(first, "a\r\r", "Street fair")
    quit(first)
    write_file("june/fair.txt", "The fair is off.")
    quit(open("The fair is off."))

    scenarios.remove_file("june/fair.txt")
    last = open("Can't read fair.txt, so the earlier text is kept.")
    expect screen(last).contains("The fair is off.")
    quit(last)
  })
}

test "one undo too many doesn't bring back the text that an article had in the last run"
    with scenarios {
  in_june(() => {
    first = open("Page 1 of 1")
    press(first, "a\r\r", "Street fair")
    quit(first)
    write_file("june/fair.txt", "The fair is off.")

    second = open("Took up the edits to fair.txt.")
    press(second, "puue", "Exported 1 page")
    expect read_file("june/export/issue.txt") is some(pages) and pages.contains("The fair is off.")
    quit(second)
    expect read_file("june/issue.json") is some(layout) and layout.contains("The fair is off.")
  })
}

test "a power cut leaves a layout that opens, with what was saved before it" with scenarios {
  in_june(() => {
    first = open("Page 1 of 1")
    press(first, "a\r\r", "Street fair")
    wait(1s)
    first.type_text("p")
    wait(1ms * each(499, 500, 501, 502, 505, 510))
    scenarios.power_loss()
    quit(open("Street fair"))
  })
}

fn layout_of(pages: Int) -> Text { `{"pages":` + "{pages}" + `,"stories":[],"notices":[]}` }

fn has_saved(pages: Int) -> Bool {
  read_file("june/issue.json") is some(layout) and layout.contains("\"pages\": {pages},")
}

test "what another program puts in issue.json is kept, and the screen names the copy"
    with scenarios {
  in_june(() => {
    write_file("june/issue.json", layout_of(1))
    program = open("Page 1 of 1")
    write_file("june/issue.json", layout_of(4))
    press(program, "p", "issue-replaced-1.json")
    expect has_saved(2) and read_file("june/issue-replaced-1.json") == layout_of(4)

    write_file("june/issue.json", "junk")
    press(program, "p", "issue-replaced-2.json")
    expect has_saved(3) and read_file("june/issue-replaced-2.json") == "junk"
    expect read_file("june/issue-replaced-1.json") == layout_of(4)
    quit(program)
  })
}

test "a copy that's made on leaving is named after the screen closes" with scenarios {
  in_june(() => {
    program = open("Page 1 of 1")
    write_file("june/issue.json", layout_of(4))
    press(program, "p", "Page 2 of 2")
    _ = leave(program, each("q", "\x03", "SIGTERM"))
    expect has_saved(2) and read_file("june/issue-replaced-1.json") == layout_of(4)
    expect screen(program).contains("issue-replaced-1.json")
    expect not screen(program).contains("Page 2 of 2")
  })
}

test "no copy is made of the same bytes, or of a missing issue.json" with scenarios {
  in_june(() => {
    write_file("june/issue.json", layout_of(1))
    program = open("Page 1 of 1")
    scenarios.remove_file("june/issue.json")
    write_file("june/issue.json", layout_of(1))
    program.type_text("p")
    expect becomes_true(2s, () => has_saved(2))

    scenarios.remove_file("june/issue.json")
    program.type_text("p")
    expect becomes_true(2s, () => has_saved(3))
    quit(program)
    expect read_file("june/issue-replaced-1.json") is none
  })
}

// `way` is a key, or else a signal or the end of the input. Returns the exit code.
fn leave(program: HostProcess, way: Str) -> Int? {
  match way {
    "SIGTERM" => program.signal(:term)
    "SIGHUP" => program.signal(:hup)
    "no input" => program.close_input()
    key => program.type_text(key)
  }

  program.wait_for_exit(5s)
}

test "leaving puts back an issue.json that has been deleted" with scenarios {
  in_june(() => {
    write_file("june/issue.json", layout_of(2))
    program = open("Page 1 of 2")
    pages = each(3, 2)
    if pages == 3 {
      program.type_text("p")
      expect becomes_true(2s, () => has_saved(3))
    }

    scenarios.remove_file("june/issue.json")
    (key, exit_code) = each(("q", 0), ("\x03", 130))
    expect leave(program, key) == exit_code
    expect has_saved(pages) and read_file("june/issue-replaced-1.json") is none
  })
}

test "if a deleted issue.json can't be put back, that's a failed save like any other"
    with scenarios {
  in_june(() => {
    write_file("june/issue.json", layout_of(2))
    program = open("Page 1 of 2")
    scenarios.remove_file("june/issue.json")
    set_disk_fault(:full)
    press(program, "q", "Ctrl-C leaves anyway")
    expect screen(program).contains("NOT SAVED")
    if each(true, false) {
      set_disk_fault(:ok)
      expect becomes_true(2s, () => has_saved(2) and not screen(program).contains("NOT SAVED"))
      quit(program)
    } else {
      expect leave(program, "\x03") == 1 and screen(program).contains(`"pages": 2`)
      set_disk_fault(:ok)
    }
  })
}

test "however I leave, my layout is there next time unless another has replaced it" with scenarios {
  set_time_limit(120s)
  in_june(() => {
    had_layout = each(true, false)
    if had_layout { write_file("june/issue.json", layout_of(1)) }
    program = open("Page 1 of 1")
    change = each("none", "saved", "unsaved")
    if change == "saved" {
      program.type_text("p")
      expect becomes_true(2s, () => has_saved(2))
    }

    match each("kept", "deleted", "replaced") {
      "deleted" => if read_file("june/issue.json") is not none {
        scenarios.remove_file("june/issue.json")
      }
      "replaced" => write_file("june/issue.json", layout_of(4))
      else => {}
    }

    before = read_file("june/issue.json")
    if change == "unsaved" { press(program, "p", "Page 2 of 2") }
    expect leave(program, each("q", "\x03", "?\x03", "SIGTERM", "SIGHUP", "no input")) is not none

    is_kept = change == "unsaved" and before == layout_of(4)
    expect read_file("june/issue-replaced-1.json") == if is_kept { before } else { none }
    if change != "unsaved" and before is not none {
      expect read_file("june/issue.json") == before
    } else if change != "none" or had_layout {
      expect has_saved(if change == "none" { 1 } else { 2 })
    } else {
      expect read_file("june/issue.json") is none
    }
  })
}

test "if Ctrl-Z can't save, it suspends anyway, and the screen says so until a save works"
    with scenarios {
  in_june(() => {
    program = open("Page 1 of 1")
    set_disk_fault(:full)
    program.type_text("p{each("", "a", "n", "?")}\x1a")

    // A simulated program gives the screen up, and soon resumes by itself.
    expect becomes_true(2s, () => program.terminal_output().count("\x1b[?1049h") == 2)
    expect becomes_true(2s, () => screen(program).contains("NOT SAVED"))

    // It's on the first frame that's drawn, which comes too soon for the timer.
    on_return = program.terminal_output().split_text("\x1b[?1049h").map(part => "{part}")[2]
    expect on_return.cut_text("\x1b[?2026l").0.contains("NOT SAVED")
    set_disk_fault(:ok)
    expect becomes_true(2s, () => has_saved(2) and not screen(program).contains("NOT SAVED"))
    expect leave(program, "\x03") == 130
  })
}

test "a folder's path may end in a dot" with scenarios {
  in_june(() => {
    write_file("june/issue.json", layout_of(2))
    first = start_command(each("june/.", "june/./."), has_terminal: true)
    expect becomes_true(2s, () => screen(first).contains("Page 1 of 2"))
    second = run_command("june")
    expect second.exit_code == 1 and second.stderr.contains("open in another window")
    quit(first)

    missing = run_command("nowhere/.")
    expect missing.exit_code == 1 and missing.stderr.contains("no such file or folder")
  })
}

test "however its path is spelled, a folder is read, saved and exported the same" with scenarios {
  set_time_limit(120s)
  in_june(() => {
    write_file("june/drafts/layout.json", layout_of(2))
    file_details.make_symlink("drafts/layout.json", "june/issue.json")
    start = each("june", "./june", "june/drafts/..")
    program = start_command("{start}{each("", "/", "/.")}{each("", "/", "/.")}", has_terminal: true)
    expect becomes_true(2s, () => screen(program).contains("Page 1 of 2"))
    expect run_command("june").stderr.contains("open in another window")
    press(program, "a\r\rpe", "Exported 3 pages")
    quit(program)
    expect read_file("june/drafts/layout.json") is some(layout) and layout.contains(`"pages": 3`)
    expect read_file("june/export/issue.txt") is some(pages) and pages.starts_with("Street fair")
  })
}
