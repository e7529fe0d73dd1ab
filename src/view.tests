import zone
import ./follower { Growth }
import ./sheet { Choices }
import ./signals { rows_of, through }

// A screen with no terminal, which follows a column called cpu.
type Screen {
  app: App,
  session: ui.Session,
  row_count: Size = 0,
  bells: Size = 0,
  now: Duration = 0s,
}

fn Screen.new(rows: Size = 24) -> Screen {
  app = App.new("log", Choices { local_zone: zone.Zone.new_utc() })
  var screen = Screen { app, session: ui.Session.new((120, rows)) }
  screen.app.receive(Growth { lines: copy "time,cpu\n".bytes, has_more: true }, 0s)
  screen.wait(1s)
  screen
}

fn Screen.frame(edit self) -> tui.Frame {
  edit app = @app
  edit bells = @bells
  @session.render((edit provider) => with ui.View = edit provider {
    if show(edit app, ui.every("tick", 1s)) { bells += 1 }
  })
}

fn Screen.wait(edit self, time: Duration) {
  _ = @frame()
  @session.advance(time)
  @now += time
  _ = @frame()
}

fn Screen.write(edit self, lines: Str) {
  @app.receive(Growth { lines: copy lines.bytes }, @now)
  @wait(5s)
}

// Adds the values to the file all at once.
fn Screen.feed(edit self, values: [F64]) {
  @write(rows_of(values, first: @row_count))
  @row_count += values.size
}

// Types the keys, and returns the text of the row that the cursor is then on.
fn Screen.press(edit self, keys: Str) -> Text {
  @session.send_keys(keys)
  frame = @frame()
  (_, row) = frame.cursor else panic("the cursor is hidden")
  frame.runs()[row].map(run => run.text).join("").trim_end()
}

fn Screen.last_said(self, count: Size) -> List<Text> {
  copy @app.transcript.entries.last_items(count)
}

test "the cursor waits on a blank row, and the arrows put it on text" {
  var screen = Screen.new()
  expect screen.press("") == ""
  expect screen.press("\x1b[A") == "Following log. Press h for help."
  expect screen.press("\x1b[B") == ""
}

test "p pauses and resumes" {
  var screen = Screen.new()
  expect screen.press("p") == "Paused. Press p to resume."
  expect screen.press("p") == "" and screen.frame().text().contains("Listening.")
}

test "h lists the keys, and q quits" {
  var screen = Screen.new()
  _ = screen.press("h")
  expect screen.frame().text().contains("Up and Down")
  _ = screen.press("q")
  expect screen.session.has_quit()
}

test "what's already in the file is summed up" {
  var screen = Screen.new()
  screen.feed(through([(0, 10.0), (60, 70.0), (90, 70.0)]))
  expect screen.last_said(2) == [
    "cpu has 90 readings, from 10:00 to 10:14:50. The lowest is 10 at 10:00, and the highest is 70 at 10:10.",
    "cpu climbed for 10 minutes, from 10 to 70, and is now leveling off at 70.",
  ]
}

test "news waits while she reads, with one bell, and isn't stale when it comes" {
  var screen = Screen.new()
  screen.feed(List.filled(30, 10.0))
  _ = screen.press("k")
  before = screen.frame().text()
  screen.feed([80.0])
  screen.feed([10.0])
  expect screen.frame().text() == before and screen.bells == 1

  _ = screen.press("\x1b")
  screen.wait(1s)
  expect screen.last_said(2)
    == ["Listening.", "cpu had a lone spike to 80 at 10:05, and came back to 10."]
}

test "a replaced file is a new story" {
  var screen = Screen.new()
  screen.feed(List.filled(30, 10.0))
  screen.app.receive(Growth { lines: copy "mem\r\n5\r\n".bytes, is_replaced: true }, screen.now)
  screen.wait(1s)
  expect screen.last_said(2)
    == ["The file was replaced, so I'm starting over.", "mem has one reading, 5 at line 2."]
}
