// A screen of 80 by 6, with no terminal.
type Screen { app: App, session: ui.Session }

fn Screen.new() -> Screen {
  var screen = Screen { app: App.new(), session: ui.Session.new((80, 6)) }
  _ = screen.frame()
  screen.session.advance(tick_interval)
  _ = screen.frame()
  screen
}

fn Screen.frame(edit self) -> tui.Frame {
  edit app = @app
  @session.render((edit provider) => with ui.View = edit provider { show(edit app) })
}

// Types the keys, and returns the text of the row that the cursor is then on.
fn Screen.press(edit self, keys: Str) -> Text {
  @session.send_keys(keys)
  frame = @frame()
  (_, row) = frame.cursor else panic("the cursor is hidden")
  frame.runs()[row].map(run => run.text).join("").trim_end()
}

test "the cursor waits on a blank row, and the arrows put it on text" {
  var screen = Screen.new()
  expect screen.press("") == ""
  expect screen.press("\x1b[A") == "Press h for help."
  expect screen.press("\x1b[B") == ""
}

test "p pauses and resumes" {
  var screen = Screen.new()
  expect screen.press("p") == "Paused. Press p to resume."
  expect screen.press("p") == "" and screen.frame().text().contains("Listening.")
}

test "h lists the keys, and q quits" {
  var screen = Screen.new()
  _ = screen.press("h")
  expect screen.frame().text().contains("Up and Down")
  _ = screen.press("q")
  expect screen.session.has_quit()
}
