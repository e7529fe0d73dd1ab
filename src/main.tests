// These tests run the real main on a simulated machine, so waiting takes no time.
import extra/tui
import server/scenarios {
  HostProcess, becomes_true, remove_file, run_command, start_command, write_file,
}
import ./signals { rows_of }

const steady = "time,cpu\n{rows_of(List.filled(30, 10.0))}"

fn with_log(story: fn()) {
  scenarios.run(main, autostart: false, files: [("log.csv", steady)], story)
}

fn screen_text(program: HostProcess) -> Text {
  var pane = tui.Pane.new(80, 24, 0)
  _ = pane.push(program.terminal_output().bytes)
  pane.frame(0).text()
}

fn comes_to_show(program: HostProcess, text: Str) -> Bool {
  becomes_true(2s, () => screen_text(program).contains(text))
}

fn start() -> HostProcess {
  program = start_command("log.csv", has_terminal: true)
  expect comes_to_show(program, "cpu has been steady at 10 since 10:00.")
  program
}

test "it speaks as the file grows, and q quits" with scenarios {
  with_log(() => {
    program = start()
    write_file("log.csv", steady + rows_of([50.0], first: 30))
    expect comes_to_show(program, "cpu stepped up from 10 to 50 at 10:05.")
    program.type_text("q")
    expect program.wait_for_exit(1s) == 0
  })
}

test "README.md's example runs as shown" with scenarios {
  log = "time,queue\n{List.filled_by(30, row => "09:{10 + row},{20 + 2 * row}\n").join("")}"
  with_log(() => {
    write_file("log.csv", log)
    program = start_command("log.csv", has_terminal: true)
    expect comes_to_show(program, "queue has been climbing since 09:10, from 20 to 78.")
    write_file("log.csv", "{log}09:40,300\n")
    expect comes_to_show(program, "queue stepped up from 78 to 300 at 09:40.")
    write_file("log.csv", "{log}09:40,300\n09:41,82\n")
    expect comes_to_show(program, "Correction for queue: the step up that I reported at 09:40")
  })
}

test "it says when the file can't be read, and carries on when it's back" with scenarios {
  with_log(() => {
    program = start()
    remove_file("log.csv")
    expect comes_to_show(program, "I can't read the file: no such file or folder.")
    write_file("log.csv", steady + rows_of([50.0], first: 30))
    expect comes_to_show(program, "I can read the file again.\ncpu stepped up")
  })
}

test "it says when the file stops growing" with scenarios {
  with_log(() => {
    program = start()
    expect becomes_true(31s, () => screen_text(program).contains("No readings of cpu have arrived"))
  })
}

test "each sentence is sent in one piece, even over an old page" with scenarios {
  with_log(() => {
    program = start()
    for _ in 0..30 {
      before = program.terminal_output().size
      program.type_text("s")
      expect becomes_true(
        1s,
        () => program.terminal_output()[before..].contains("The latest cpu is 10 at 10:04:50."),
      )
    }
  })
}

test "the bell rings for news that has to wait" with scenarios {
  with_log(() => {
    program = start()
    program.type_text("p")
    expect comes_to_show(program, "Paused")
    write_file("log.csv", steady + rows_of([50.0], first: 30))
    expect becomes_true(2s, () => program.terminal_output().contains("\x07"))
    expect not screen_text(program).contains("stepped")
  })
}

test "Ctrl-C isn't a success, and the terminal is put back" with scenarios {
  with_log(() => {
    program = start()
    program.type_text("\x03")
    expect program.wait_for_exit(1s) == 130 and not screen_text(program).contains("cpu")
  })
}

test "the terminal is put back after SIGTERM" with scenarios {
  with_log(() => {
    program = start()
    program.signal(:term)
    expect program.wait_for_exit(6s) == 143 and not screen_text(program).contains("cpu")
  })
}

test "it says so if there's no terminal or no file" with scenarios {
  with_log(() => {
    (arguments, message) =
      each(("log.csv", "can't use the terminal"), ("other.csv", "no such file"))
    result = run_command(arguments)
    expect result.exit_code == 1 and result.stderr.contains(message)
  })
}

test "--only needs a column and a value" with scenarios {
  with_log(() => {
    result = run_command("log.csv --only host")
    expect result.exit_code == 2 and result.stderr.contains("--only")
    program = start_command("log.csv --only cpu=10 --only cpu=a=b", has_terminal: true)
    expect comes_to_show(program, "No row has cpu a=b yet.")
    expect comes_to_show(program, "cpu has been steady at 10 since 10:00.")
  })
}
