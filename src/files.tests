// What she hears of a file on a disk, however that's written and saved.
import io
import system { FakeDisk }
import time
import ./listening { Listener, Saving, bottom_up, clock, replaced, rows }
import ./newsroom { Request }

with Fs, Disk, FileInfo, FileControl = FakeDisk.new()

fn cpu_and_mem() -> Text { "time,cpu,mem\n{rows(0, 40, _ => "20,900")}" }

test "a new header doesn't swap her columns" {
  var listener = Listener.new(), has_disk = each(false, true)
  if each(true, false) { _ = listener.after_saving(cpu_and_mem()) }
  (heading, cell) = if has_disk { (",disk", ",7") } else { ("", "") }
  news = listener.after_saving(
    "{cpu_and_mem()}time,mem,cpu{heading}\n{rows(40, 60, _ => "900,20{cell}")}"
  )
  expect news.filter(text => text.contains("line") or text.contains("step")) == []
  summary = listener.ask(:summary)
  expect summary[0] == "cpu has been steady at 20 since 09:00."
  expect summary.has("mem has been steady at 900 since 09:00.")
  expect summary.has("disk has been steady at 7 since 09:40.") == has_disk
}

test "a line of words is a bad line, unless it names the time and another column" {
  var listener = Listener.new()
  _ = listener.after_saving(cpu_and_mem())
  line = each("ERROR,lost,link", "time,lost,link", "ERROR,mem,cpu", "time,mem,high 5,7")
  expect listener.after_saving("{cpu_and_mem()}{line}\n09:40,20,900\n") is [only]
    and only.starts_with("I couldn't use all of line 42: ")
  expect listener.readings_of("cpu").last() == "20 at 09:40"
}

type Name = time | cpu | mem | disk | net
type RowCount = Int where 0 <= it <= 4

// A header, and how many rows are under it. Its `names` may be in any order, and repeat.
data Section { names: List<Name>, row_count: RowCount }
type Sections = List<Section> where it.size <= 6

// Returns each section's headings, which have the time, if there is one, and one of the last's.
fn headings_of(sections: [Section], has_time: Bool) -> List<List<Name>> {
  var all = List<List<Name>>(), kept = Name.cpu
  for section in sections {
    var names = List<Name>()
    for name in section.names + [kept, Name.time] {
      if has_time or name is not :time { names.push_unique(name) }
    }

    kept = names.first_where(name => name is not :time) else panic("one was kept")
    all.push(names)
  }

  all
}

// Returns a cell that no other column or row has.
fn Name.cell(self, row: Int) -> Text {
  if self is :time { clock(row) } else { "{1000 * Int(self) + row}" }
}

test "whatever its headers do, each reading is under its own column's name" (
  sections: Sections,
  has_time: Bool,
  is_choosy: Bool,
) {
  var listener = Listener.new(if is_choosy { ["mem", "cpu"] } else { [] })
  var text = "", row = 0, written = List<(Name, Text)>()
  for at, names in headings_of(sections, has_time) {
    text.add("{names.map(name => copy name.name).join(",")}\n")
    for _ in 0..sections[at].row_count {
      text.add("{names.map(name => name.cell(row)).join(",")}\n")
      when = if has_time { clock(row) } else { "line {text.count("\n")}" }
      for name in names { written.push((name, "{name.cell(row)} at {when}")) }
      row += 1
    }

    expect not listener.after_saving(text).any(news => news.contains("couldn't use"))
  }

  for name in [Name.cpu, :mem, :disk, :net] {
    is_followed = not is_choosy or name is :cpu | :mem
    own = written.filter(((under, _)) => under == name and is_followed)
    expect listener.readings_of(name.name) == own.map(((_, reading)) => copy reading)
  }
}

// Returns a price for each day of December up to this one, with the newest first.
fn prices(last_day: Int) -> Text {
  days = List.filled_by(last_day, at => last_day - at)
  "date,price\n{days.map(day => "2026-12-{day.zero_pad(2)},{100 + 5 * day}\n").join("")}"
}

test "a price that rose isn't called falling because its newest row is first" {
  var listener = Listener.new()
  expect listener.after_saving(prices(30)) is [notice, _overview, trend]
    and notice == bottom_up
    and trend == "price has been climbing since 1 December, from 105 to 250."
  expect listener.after_saving(prices(31)) + listener.wait(5s) == []
  expect listener.ask(:summary) == [
    "price has been climbing since 1 December, from 105 to 255.",
    "The latest price is 255 on 31 December.",
  ]
}

// How a file writes its times, and how far apart they are. They begin just before midnight.
table Clockface | gap: Duration {
  days          | 24h
  hours         | 1h
  seconds       | 1s
  iso           | 5m
  unix          | 2s
}

fn Clockface.stamp(self, tick: Int) -> Text {
  moment = Moment.from_seconds(1_799_539_200) + @gap * (tick - 2)
  match self {
    :days => "{time.date(moment)}"
    :hours | :seconds => "{time.time_of_day(moment)}"
    :iso => time.format(moment)
    :unix => "{moment.seconds()}"
  }
}

// A file's rows, with the oldest first. Each has its position for a value, and `per_tick` of them
// share a time.
type PerTick = Int where 1 <= it <= 2
data History { face: Clockface, per_tick: PerTick }

fn History.rows(self, from: Int, end: Int) -> List<Text> {
  List.filled_by(end - from, at => "{@face.stamp((from + at) / @per_tick)},{from + at}\n")
}

// The same rows, as r reads them.
fn History.readings(self, from: Int, end: Int) -> List<Text> {
  List.filled_by(end - from, at => "{from + at} at {@face.stamp((from + at) / @per_tick)}")
}

fn file_of(lines: [Text]) -> Text { "time,v\n{lines.join("")}" }

// Leaves out what's said of the column's own story.
fn about_the_file(news: [Text]) -> List<Text> {
  news.filter(text => not text.starts_with("v ") and not text.starts_with("Correction"))
}

type OpeningCount = Int where 3 <= it <= 40

test "a file with its newest row first is read in order, and each row added on top once" (
  history: History,
  opening: OpeningCount,
  saves: List<(RowCount, Saving)>,
) {
  var listener = Listener.new(), count: Int = opening
  expect about_the_file(listener.after_saving(file_of(history.rows(0, count).reversed())))
    == [bottom_up]
  for (added, saving) in saves.first_items(8) {
    count += added
    expect about_the_file(listener.hears_of(saving, file_of(history.rows(0, count).reversed())))
      == []
  }

  expect listener.readings_of("v") == history.readings(0, count)
}

type Edit = drop_newest | change_one | add_below | turn_over | turn_latest_over

test "any other change starts it over" (
  history: History,
  edit_made: Edit,
  added: RowCount,
  saving: Saving,
) {
  var listener = Listener.new()
  _ = listener.after_saving(file_of(history.rows(1, 20).reversed()))
  (from, end) = match edit_made {
    :drop_newest => (1, 19)
    :add_below => (0, 20 + added)
    :change_one | :turn_over => (1, 20 + added)
    :turn_latest_over => (18 - added, 20)
  }

  var text = file_of(
    if edit_made is :turn_over | :turn_latest_over {
      history.rows(from, end)
    } else {
      history.rows(from, end).reversed()
    }
  )
  if edit_made is :change_one { text = text.replace(",9\n", ",9.0\n") }
  news = listener.hears_of(saving, text) + listener.wait(2s)
  expect news.has(replaced)
  expect listener.readings_of("v").map(each => each.replace("9.0 ", "9 "))
    == history.readings(from, end)
}

test "only three or more dates or clock times that never go forward are read from the bottom up" {
  (times, is_reversed) = each(
    ("10:02 10:01 10:00", true),
    ("10:01 10:01 soon 10:00", true),
    ("10:01 10:00", false),
    ("10:00 10:00 10:00", false),
    ("10:03 10:02 10:01 10:04", false),
    ("3 2 1", false),
  )

  var listener = Listener.new()
  news = listener.after_saving(file_of(times.words().map(each => "{each},5\n")))
  expect news.has(bottom_up) == is_reversed
}

test "rows that go back as they're added below get the warning" {
  var listener = Listener.new()
  _ = listener.after_saving("time,v\n10:03,1\n")
  expect listener.after_saving("time,v\n10:03,1\n10:02,2\n10:01,3\n") is [only]
    and only.starts_with("The time goes back at line 3.")
}

test "from the bottom up, each row is still under its own header and on its own line" {
  var listener = Listener.new()
  news = listener.after_saving("time,a,b\n10:03,4,40\n10:02\n10:01,2,20\ntime,b,a\n10:00,10,1\n")
  expect news.has("I couldn't use all of line 3: it has 1 cell, not 3.")
  expect listener.readings_of("a") == ["1 at 10:00", "2 at 10:01", "4 at 10:03"]
}

test "d doesn't say that a reading is on a line that it has been moved from" {
  var listener = Listener.new()
  lines = rows(0, 32, row => if row == 30 { "80" } else { "10" }).lines().map(line => "{line}\n")
  _ = listener.after_saving(file_of(lines[..30].reversed()))
  _ = listener.after_saving(file_of(lines[..31].reversed()))
  expect listener.ask(:detail)[1] == "That was on line 2 when I read it."
}

test "a long file is read from the bottom up a part at a time, and may grow meanwhile" {
  set_time_limit(120s)
  note = "x".repeat(10_000)
  lines = List.filled_by(401, row => "{clock(row)},{row},{note}\n")
  var listener = Listener.new()
  io.save("log", "time,v,note\n{lines[..400].reversed().join("")}")
  expect listener.wait(1s) == ["It's a long file, so this may take a moment.", bottom_up]
  io.save("log", "time,v,note\n{lines.reversed().join("")}")
  expect about_the_file(listener.wait(5s)) == []
  expect listener.readings_of("v") == List.filled_by(401, row => "{row} at {clock(row)}")
}

// Returns a file with these rows of a climb.
fn climb(from: Int, end: Int) -> Text { "time,v\n{rows(from, end, row => "{100 + 2 * row}")}" }

test "a file that keeps only its latest rows is one story" {
  var listener = Listener.new(), saving = each(Saving.renamed, Saving.rewritten)
  _ = listener.after_saving(climb(0, 60))
  expect listener.hears_of(saving, climb(1, 61)) == []
  expect listener.hears_of(saving, climb(2, 62)) == []
  expect listener.hears_of(:empty_first, climb(3, 63)) == []
  expect listener.ask(:summary)[0] == "v has been climbing since 09:00, from 100 to 224."
  expect listener.hears_of(saving, climb(200, 260))[0] == replaced
}

// A save adds some rows, and keeps some share of all that came before them, or none.
data Save { added: RowCount, kept: u8?, saving: Saving }

test "whatever a save keeps, each row counts once, and only a gap starts the story over" (
  history: History,
  has_header: Bool,
  saves: List<Save>,
) {
  var listener = Listener.new(), story_from = 0, count = 12
  (header, name) = if has_header { ("time,v\n", "v") } else { ("", "column 2") }
  _ = listener.after_saving("{header}{history.rows(0, count).join("")}")
  for save in saves.first_items(10) {
    from = if save.kept is some(share) {
      count - 1 - (count - story_from) * share / 256
    } else {
      count
    }

    count += save.added + if save.kept is none { 1 } else { 0 }
    news = listener.hears_of(save.saving, "{header}{history.rows(from, count).join("")}")
    if save.kept is none { story_from = from }
    expect about_the_file(news.map(text => text.replace(name, "v")))
      == (if save.kept is none { [replaced] } else { List<Text>() })
    expect listener.readings_of(name) == history.readings(story_from, count)
  }
}

test "a file with its newest row first carries on when it drops its oldest" {
  var listener = Listener.new()
  _ = listener.after_saving(prices(30))
  expect listener.after_saving(prices(31).replace("2026-12-01,105\n", "")) + listener.wait(5s) == []
  expect listener.ask(:summary)[0] == "price has been climbing since 1 December, from 105 to 255."
}

const stopped = "No readings of v have arrived for 30 seconds or more."

test "whatever such a save keeps, each row counts once" (
  history: History,
  saves: List<(RowCount, u8, Saving)>,
) {
  var listener = Listener.new(), count = 12
  _ = listener.after_saving(file_of(history.rows(0, count).reversed()))
  var grew_at = listener.now
  for (added, kept, saving) in saves.first_items(10) {
    from = count - 1 - count * kept / 256
    count += added
    var news = listener.hears_of(saving, file_of(history.rows(from, count).reversed()))
    if added > 0 { grew_at = listener.now }
    news.append(listener.wait(2s))
    has_stopped = listener.now - grew_at >= 30s and history.face is :seconds | :unix
    expect about_the_file(news) == (if has_stopped { [stopped] } else { List<Text>() })
    expect listener.readings_of("v") == history.readings(0, count)
  }
}

test "it starts over if it shares no row with the story" {
  var listener = Listener.new(), history = History { face: :iso, per_tick: 1 }
  _ = listener.after_saving(file_of(history.rows(0, 12).reversed()))
  news = listener.after_saving(file_of(history.rows(12, 20).reversed())) + listener.wait(2s)
  expect about_the_file(news) == [replaced, bottom_up]
  expect listener.readings_of("v") == history.readings(12, 20)
}

test "any other replacement starts over at once" {
  (before, after) = each(
    ("v\n1\n2\n3\n", "v\n2\n3\n4\n"),
    ("time,v\n,1\n,2\n,3\n", "time,v\n,2\n,3\n,4\n"),
    (climb(0, 60), climb(1, 61).replace("time,v", "time,w")),
    (climb(0, 60), climb(1, 61).replace(",160\n", ",161\n")),
    (climb(0, 60), climb(1, 61).replace("09:59", "09:58")),
    (climb(0, 60), "time,v\n09:59,218\n09:58,216\n"),
    ("time,v\n09:00,1\n09:01,2\n09:01,3\n", "time,v\n09:01,3\n09:01,2\n"),
  )

  var listener = Listener.new()
  _ = listener.after_saving(before)
  expect listener.after_saving(after).first() == replaced
}

test "a file that stays empty, or cut short, starts over after two seconds" {
  var listener = Listener.new()
  _ = listener.after_saving(climb(0, 60))
  expect listener.after_saving(each("", "time,v\n", climb(10, 30))) + listener.wait(1750ms) == []
  expect listener.wait(250ms).first() == replaced
}

test "a save may change its comments and its line endings, and a bad line counts once" {
  var listener = Listener.new()
  _ = listener.after_saving("# at 10:02\ntime,v\n10:00,1\noops\n10:02,2\n")
  expect listener.after_saving("# at 10:03\r\ntime,v\r\noops\r\n10:02,2\r\n10:03,3\r\n") == []
  expect listener.ask(:summary)[0] == "I couldn't use all of line 4: it has 1 cell, not 2."
  expect listener.readings_of("v") == ["1 at 10:00", "2 at 10:02", "3 at 10:03"]
}

test "a file whose header had changed carries on under the new one" {
  var listener = Listener.new(["2"])
  _ = listener.after_saving("time,a,b\n10:00,1,10\ntime,b,a\n10:01,20,2\n")
  expect listener.after_saving("time,b,a\n10:01,20,2\n10:02,30,3\n") == []
  expect listener.readings_of("a") == ["1 at 10:00", "2 at 10:01", "3 at 10:02"]
}

test "a long file carries on too, though it's read in pieces" {
  set_time_limit(120s)
  note = "x".repeat(10_000)
  var listener = Listener.new()
  for from in 0..3 {
    io.save("log", "time,v,note\n{rows(from, from + 1200, row => "{row},{note}")}")
    expect not listener.wait(5s).has(replaced)
  }

  expect listener.readings_of("v") == List.filled_by(1202, row => "{row} at {clock(row)}")
}

test "a column that died yesterday doesn't sound current" {
  var listener = Listener.new(), text = "time,a,b\n2026-12-31 09:00,1,2\n"
  _ = listener.after_saving(text)
  expect listener.ask(:summary).has("The latest a is 1 at 09:00.")
  _ = listener.after_saving("{text}2027-01-01 08:00,,3\n")
  expect listener.ask(:summary).filter(line => line.starts_with("The latest"))
    == ["The latest a is 1 at 09:00 on 31 December 2026.", "The latest b is 3 at 08:00."]
}

type Day = Int where 1 <= it <= 4

test "only the latest date of any reading is left out, whatever order the rows are in" (
  days: List<(Day, Bool, Bool)>,
) {
  var listener = Listener.new(), text = "time,a,b\n2027-01-01 08:00,1,1\n", a = 1, b = 1, today = 1
  for (day, has_a, has_b) in [(Day(1), true, true)] + days {
    text.add("2027-01-0{day} 09:00,{if has_a { "1" } else { "" }},{if has_b { "1" } else { "" }}\n")
    if has_a { a = day }
    if has_b { b = day }
    today = max(today, max(a, b))
  }

  _ = listener.after_saving(text)
  for (name, day) in [("a", a), ("b", b)] {
    date = if day == today { "" } else { " on {day} January" }
    expect listener.ask(:summary).has("The latest {name} is 1 at 09:00{date}.")
  }
}

const not_utf8 = "I can't read this file, since it's UTF-16. Save it as UTF-8."

// Returns ASCII text in UTF-16, after a byte order mark.
fn utf16(text: Str, is_big_endian: Bool) -> List<u8> {
  var bytes = List<u8>()
  for unit in [u16(0xfeff)] + text.bytes.map(byte => u16(byte)) {
    if is_big_endian { bytes.put_be16(unit) } else { bytes.put_le16(unit) }
  }

  bytes
}

test "a UTF-16 file isn't said to have no readings" {
  var listener = Listener.new(), text = "time,v\n{rows(0, 20, row => "{row}")}"
  expect listener.after_saving(utf16(text, each(true, false))) + listener.wait(1m) == [not_utf8]
  expect listener.ask(:summary) == [not_utf8]
  expect listener.after_saving(text).last() == "v has been climbing since 09:00, from 0 to 19."
  expect not listener.ask(:summary).has(not_utf8)
}

test "whatever a UTF-16 file holds, and whatever it replaces, she's told why it isn't read" (
  body: List<u8>,
  is_big_endian: Bool,
  earlier: Bool?,
  request: Request,
) {
  var listener = Listener.new()
  if earlier is some(has_rows) {
    _ = listener.after_saving(if has_rows { climb(0, 20) } else { "" })
  }

  news = listener.after_saving(utf16("", is_big_endian) + body) + listener.wait(5s)
  expect about_the_file(news).filter(text => text != replaced) == [not_utf8]
  expect listener.ask(request).has(not_utf8)
}
