import zone
import ./follower { Growth }
import ./listening { clock, hosts, sensors }
import ./sheet { Choices }
import ./signals { rows_of, through }

// A screen with no terminal, which follows a column called cpu.
type Screen {
  app: App,
  session: ui.Session,
  row_count: Size = 0,
  bells: Size = 0,
  now: Duration = 0s,
}

fn Screen.new(rows: Size = 24, take by: Text? = none) -> Screen {
  app = App.new("log", Choices { by, local_zone: zone.Zone.new_utc() })
  var screen = Screen { app, session: ui.Session.new((120, rows)) }
  _ = screen.frame()
  screen.wait(1s)
  screen
}

fn Screen.frame(edit self) -> tui.Frame {
  edit app = @app
  edit bells = @bells
  @session.render((edit provider) => with ui.View = edit provider {
    if show(edit app, ui.every("tick", 1s)) { bells += 1 }
  })
}

fn Screen.wait(edit self, time: Duration) {
  _ = @frame()
  @session.advance(time)
  @now += time
  _ = @frame()
}

fn Screen.write(edit self, lines: Str) {
  @app.receive(Growth { lines: copy lines.bytes }, @now)
  @wait(5s)
}

// Adds the values to the file all at once.
fn Screen.feed(edit self, values: [F64]) {
  header = if @row_count == 0 { "time,cpu\n" } else { "" }
  @write("{header}{rows_of(values, first: @row_count)}")
  @row_count += values.size
}

// Types the keys, and returns the text of the row that the cursor is then on.
fn Screen.press(edit self, keys: Str) -> Text {
  @session.send_keys(keys)
  frame = @frame()
  (_, row) = frame.cursor else panic("the cursor is hidden")
  frame.runs()[row].map(run => run.text).join("").trim_end()
}

fn Screen.last_said(self, count: Size) -> List<Text> {
  copy @app.transcript.entries.last_items(count)
}

test "the cursor waits on a blank row, and the arrows put it on text" {
  var screen = Screen.new()
  expect screen.press("") == ""
  expect screen.press("\x1b[A") == "Following log. Press h for help."
  expect screen.press("\x1b[B") == ""
}

test "p pauses and resumes" {
  var screen = Screen.new()
  expect screen.press("p") == "Paused. Press p to resume."
  expect screen.press("p") == "" and screen.frame().text().contains("Listening.")
}

test "h lists the keys, and q quits" {
  var screen = Screen.new()
  _ = screen.press("h")
  expect screen.frame().text().contains("Up and Down")
  expect screen.frame().text().contains("g compares the groups")
  _ = screen.press("q")
  expect screen.session.has_quit()
}

test "what's already in the file is summed up" {
  var screen = Screen.new()
  screen.feed(through([(0, 10.0), (60, 70.0), (90, 70.0)]))
  expect screen.last_said(2) == [
    "cpu has 90 readings, from 10:00 to 10:14:50. The lowest is 10 at 10:00, and the highest is 70 at 10:10.",
    "cpu climbed for 10 minutes, from 10 to 70, and is now leveling off at 70.",
  ]
}

test "news waits while she reads, with one bell, and isn't stale when it comes" {
  var screen = Screen.new()
  screen.feed(List.filled(30, 10.0))
  _ = screen.press("k")
  before = screen.frame().text()
  screen.feed([80.0])
  screen.feed([10.0])
  expect screen.frame().text() == before and screen.bells == 1

  _ = screen.press("\x1b")
  screen.wait(1s)
  expect screen.last_said(2)
    == ["Listening.", "cpu had a lone spike to 80 at 10:05, and came back to 10."]
}

test "a replaced file is a new story" {
  var screen = Screen.new()
  screen.feed(List.filled(30, 10.0))
  screen.app.receive(Growth { lines: copy "mem\r\n5\r\n".bytes, is_replaced: true }, screen.now)
  screen.wait(1s)
  expect screen.last_said(2)
    == ["The file was replaced, so I'm starting over.", "mem has one reading, 5 at line 2."]
}

// Returns a screen after a climb from 10 to 70, and a plateau with a spike in it.
fn after_a_climb() -> Screen {
  var screen = Screen.new(), values = through([(0, 10.0), (60, 70.0), (90, 70.0)])
  values[80] = 99.5
  screen.feed(values[..40])
  screen.feed(values[40..])
  screen
}

// Types the keys, and returns what's said in answer.
fn Screen.ask(edit self, keys: Str) -> List<Text> {
  count = @app.transcript.entries.size
  _ = @press(keys)
  @last_said(@app.transcript.entries.size - count)
}

test "s says where things stand" {
  var screen = after_a_climb()
  expect screen.ask(each("s", "S")) == [
    "cpu climbed for 10 minutes, from 10 to 70, and is now leveling off at 70.",
    "The latest cpu is 70 at 10:14:50.",
  ]
}

test "d tells more about the sentence at the cursor, and Backspace returns to it" {
  var screen = after_a_climb()
  asked_about = screen.press("kkk")
  expect asked_about == "cpu has been climbing since 10:00, from 10 to 49."
  expect screen.ask("d")[..3] == [
    "The rise in cpu had 61 readings in 10 minutes.",
    "It began with 10 at 10:00, and ended with 70 at 10:10.",
    "The lowest is 10 at 10:00, and the highest is 70 at 10:10.",
  ]

  expect screen.press("\x7f") == asked_about
}

test "detail on a plateau owns up to the spike that it leaves out" {
  var screen = after_a_climb()
  expect screen.ask("kkd")[2..4] == ["Every one is 70.", "That leaves out 1 spike."]
}

test "detail on a sentence that was overturned says so" {
  var screen = Screen.new()
  screen.feed(List.filled(30, 10.0) + [80.0])
  screen.feed([10.0])
  expect screen.press("kk").starts_with("cpu stepped up")
  expect screen.ask("d")[0].starts_with("Correction for cpu: the step up")
}

test "r reads the readings around the last thing said, and then earlier ones" {
  var screen = after_a_climb()
  first = screen.ask("r")
  expect first[0] == "cpu, readings 76 to 85 of 90:"
    and first[6] == "99.5 at 2027-01-09T10:13:20.000Z"
  expect screen.ask("r")[0] == "cpu, readings 66 to 75 of 90:"
  expect screen.ask("rrrrrrrr").last() == "cpu has no earlier readings."
}

test "w tells the whole story in order" {
  var screen = after_a_climb()
  expect screen.ask("w")[1..] == [
    "cpu climbed for 10 minutes, from 10 to 70, and is now leveling off at 70.",
    "cpu had a lone spike to 99.5 at 10:13:20, and came back to 70.",
  ]
}

test "Tab goes round the columns, and keys cope with a file that's empty or replaced" {
  var screen = Screen.new()
  screen.write("")
  expect screen.ask("d") == ["There's nothing to describe yet."]
  screen.feed([1.0])
  screen.app.receive(
    Growth { lines: copy "a,note,b\n1,x,2\n".bytes, is_replaced: true },
    screen.now,
  )
  expect screen.ask("r").last() == "That was before the file was replaced."
  expect screen.ask("\t")
    == ["It's too early to tell where b is heading.", "The latest b is 2 at line 2."]
  expect screen.ask("\t").last() == "The latest a is 1 at line 2."
  expect screen.ask("\x1b[Z").last() == "The latest b is 2 at line 2."
}

test "an answer that's longer than the page says so" {
  var screen = Screen.new(rows: 5)
  expect screen.press("h").starts_with("s sums up")
  expect screen.frame().text().trim_end().ends_with("Press Space for more.")
  expect not screen.press(" ").is_empty() and screen.press("  ") == ""
}

test "c tells all that changed since it was last pressed, heard or not" {
  var screen = Screen.new()
  screen.feed(List.filled(30, 10.0))
  if each(true, false) { _ = screen.press("p") }
  screen.feed([80.0])
  screen.feed(List.filled(29, 10.0) + List.filled(30, 40.0) + List.filled(30, 20.0))
  expect screen.ask("c") == [
    "Since you last caught up:",
    "cpu had a lone spike to 80 at 10:05, and came back to 10.",
    "cpu stepped up from 10 to 40 at 10:10.",
    "cpu was steady at 40 for about 5 minutes, until 10:14:50.",
    "cpu stepped down from 40 to 20 at 10:15.",
    "cpu has been steady at 20 since 10:15.",
    "cpu has gone from 10 at 10:04:50 to 20 at 10:19:50.",
  ]

  expect screen.ask("c")[1..] == ["There are no new readings of cpu."]
  screen.feed([20.0])
  expect screen.ask("c")[1..]
    == ["cpu has gone from 20 at 10:19:50 to 20 at 10:20. Its story is the same."]
}

test "c repeats a correction that she may have missed" {
  var screen = Screen.new()
  screen.feed(List.filled(30, 10.0) + [80.0])
  screen.feed([10.0])
  expect screen.ask("c")[1].starts_with("Correction for cpu: the step up")
}

test "c covers a file that has since been replaced" {
  var screen = Screen.new()
  screen.feed(List.filled(30, 10.0))
  screen.feed([80.0])
  screen.app.receive(Growth { lines: [], is_replaced: true }, screen.now)
  screen.app.receive(Growth { lines: [] }, screen.now + 2s)
  screen.wait(1s)
  expect screen.ask("c")[1..] == [
    "cpu stepped up from 10 to 80 at 10:05.",
    "cpu has gone from 10 at 10:04:50 to 80 at 10:05.",
    "The file was replaced, so I'm starting over.",
    "There are no readings yet.",
  ]
}

test "a long backlog is explained, and isn't described until it's all read" {
  var screen = Screen.new()
  screen.app.receive(Growth { lines: copy "cpu\n1\n".bytes, has_more: true }, screen.now)
  screen.wait(1s)
  expect screen.last_said(1) == ["It's a long file, so this may take a moment."]
  expect screen.ask("s") == ["I haven't read to the end of the file yet."]
  screen.write("2\n")
  expect screen.last_said(1)[0].starts_with("cpu has 2 readings")
}

test "a burst of news is shown a page at a time, and none is lost if she stops to read" {
  var screen = Screen.new(rows: 3)
  screen.feed(List.filled(30, 10.0) + List.filled(30, 40.0))
  var seen = screen.frame().text()
  keys = each("", "k\x1b[F", "\x1b[F")
  for _ in 0..8 {
    _ = screen.press(keys)
    screen.wait(3s)
    seen.add(screen.frame().text())
  }

  for news in ["has 60 readings", "was steady at 10", "stepped up", "has been steady at 40"] {
    expect seen.contains(news)
  }
}

test "the bell rings again for news that comes after she has caught up" {
  var screen = Screen.new()
  screen.feed(List.filled(30, 10.0))
  _ = screen.press("p")
  screen.feed(List.filled(30, 50.0))
  _ = screen.press("c")
  expect screen.bells == 1
  screen.feed(List.filled(30, 500.0))
  expect screen.bells == 2
}

test "a new host waits while she's paused, with one bell, and c tells of it" {
  var screen = Screen.new(by: "host")
  screen.write(hosts())
  _ = screen.press("p")
  before = screen.frame().text()
  for row in 40..60 {
    when = clock(row)
    screen.write(
      "{when},web,{if row < 45 { 20 } else { 80 }}\n{when},db,{30 + row}\n{when},cache,5\n"
    )
    expect screen.frame().text() == before and screen.bells == 1
  }

  expect screen.ask("c") == [
    "Since you last caught up:",
    "There's a new host, cache, at 09:40.",
    "web cpu stepped up from 20 to 80 at 09:45.",
    "web cpu has been steady at 80 since 09:45.",
    "web cpu has gone from 20 at 09:39 to 80 at 09:59.",
    "db cpu has gone from 69 at 09:39 to 89 at 09:59. Its story is the same.",
    "cache cpu has been steady at 5 since 09:40.",
    "The latest cache cpu is 5 at 09:59.",
  ]
  expect screen.ask("jw")[0].starts_with("cache cpu has 20 readings")
  _ = screen.press("p")
  screen.wait(5s)
  expect screen.last_said(1) == ["Listening."]
}

test "after a short opening, the keys begin with the first story" {
  var screen = Screen.new(rows: 60, by: "sensor")
  if each(false, true) { screen.write("sensor,v\n1,1\n") }
  screen.app.receive(Growth { lines: sensors(8).into_bytes(), is_replaced: true }, screen.now)
  screen.wait(5s)
  (keys, id) = each(("\t", 1), ("\t\t", 2), ("\x1b[Z", 8), ("w", 1), ("d", 1), ("r\t", 2))
  expect screen.ask(keys).last()?.contains("sensor {id} temp") == true
}

test "on one of g's sentences, d, r and w are about that group" {
  var screen = Screen.new(by: "host")
  screen.write(hosts())
  expect screen.ask("g")
    == ["The latest cpu by host, highest first:", "db is 69 at 09:39.", "web is 20 at 09:39."]
  (up, name) = each(("kk", "db cpu"), ("k", "web cpu"))
  _ = screen.press(up)
  expect screen.ask(each("d", "r", "w"))[0].contains(name)
}

test "g compares the column that w would tell" {
  var screen = Screen.new(by: "host")
  screen.write("host,cpu,mem\nweb,1,9\ndb,2,8\n")
  expect screen.ask("g")[..2] == ["The latest mem by host, highest first:", "web is 9 at line 2."]
  expect screen.ask("g")[0] == "The latest mem by host, highest first:"
  _ = screen.press("\x1b[Z")
  expect screen.ask("g")[..2] == ["The latest cpu by host, highest first:", "db is 2 at line 3."]

  // From an earlier sentence, the cursor goes to the heading, which keeps that sentence's column.
  expect screen.press("\x1b[Hjjj").starts_with("web mem") and screen.press("gg").contains(" mem ")
}
