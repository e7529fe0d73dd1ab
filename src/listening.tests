// Someone who follows a file on a disk, for the tests of several modules.
import io
import zone
import ./follower { Follower, Growth }
import ./newsroom { Newsroom, Request }
import ./sheet { Choices }

pub const bottom_up = "The newest row is first, so I'm reading from the bottom up."
pub const replaced = "The file was replaced, so I'm starting over."

pub type Listener { file: Follower, pub room: Newsroom, pub readonly now: Duration = 0s }

fn pair_in(option: Str) -> (Text, Text) {
  (column, some(value)) = option.cut('=') else panic("it has no value")
  (column, value)
}

pub fn Listener.new(
  take columns: List<Text> = [],
  take by: Text? = none,
  only: [Str] = [],
) -> Listener {
  choices = Choices {
    columns,
    by,
    only: only.map(each => pair_in(each)),
    local_zone: zone.Zone.new_utc(),
  }

  Listener { file: Follower.new("log"), room: Newsroom.new(choices) }
}

// Looks at the file four times a second, and returns the news.
pub fn Listener.wait(edit self, time: Duration) -> List<Text> {
  var news = List<Text>()
  for _ in 0..time.ms() / 250 {
    @now += 250ms
    @room.receive(@file.poll(), @now)
    for line in @room.tell_news() { news.push(line.text) }
  }

  news
}

pub fn Listener.after_saving(edit self, contents: [u8]) -> List<Text> {
  io.save("log", contents)
  @wait(500ms)
}

// A sentence of news, and the row that had just been added.
pub data Heard { row: Size, text: Text }

// Adds a row at a time for each of these cells, with no file, and returns the news.
pub fn Listener.hears_live(edit self, header: Str, cells: [Text]) -> List<Heard> {
  var news = List<Heard>()
  for row, cell in cells {
    lines = "{if row == 0 { "{header}\n" } else { "" }}{clock(row)},{cell}\n"
    @room.receive(Growth { lines: lines.into_bytes() }, @now)
    for line in @room.tell_news() { news.push(Heard { row, text: line.text }) }
  }

  news
}

pub fn Listener.ask(edit self, request: Request) -> List<Text> {
  @room.answer(request, none).map(line => copy line.text)
}

// Returns all of a column's readings, such as "5 at 09:00", by pressing r until there are no more.
pub fn Listener.readings_of(edit self, name: Str) -> List<Text> {
  summary = @room.answer(:summary, none)
  latest = summary.first_where(line => line.text.starts_with("The latest {name} ")) else return []
  var topic = latest.topic, found = List<Text>()
  loop {
    page = @room.answer(:readings, topic)
    if page.size == 1 { return found }
    found = page[1..].map(line => copy line.text) + found
    topic = page[0].topic
  }
}

// There's a row a minute from 09:00.
pub fn clock(row: Int) -> Text {
  "{((9 + row / 60) % 24).zero_pad(2)}:{(row % 60).zero_pad(2)}"
}

// Returns these rows, each with its time and then its `cells`.
pub fn rows(from: Int, end: Int, cells: fn(Int) -> Text) -> Text {
  List.filled_by(end - from, at => "{clock(from + at)},{cells(from + at)}\n").join("")
}

// How a file is saved. One that's rewritten may be seen empty, or cut off at any byte.
pub type Saving = renamed | rewritten | empty_first | cut_first(u8)

pub fn Listener.hears_of(edit self, saving: Saving, text: Str) -> List<Text> {
  if saving is :renamed { return @after_saving(text) }
  cut = match saving {
    :cut_first(share) => text.size * share / 256
    :empty_first => 0
    else => text.size
  }

  file = io.open_to_write("log")
  file.resize(0)
  file.add(text.bytes[..cut])
  news = if cut < text.size { @wait(500ms) } else { List<Text>() }
  file.add(text.bytes[cut..])
  news + @wait(500ms)
}

// Returns these minutes of two hosts' rows. web is flat, and db climbs.
pub fn host_rows(from: Int = 0, end: Int = 40) -> List<Text> {
  List
    .filled_by(end - from, at => from + at)
    .flat_map(row => ["{clock(row)},web,20\n"] + ["{clock(row)},db,{30 + row}\n"])
}

pub fn hosts(lines: [Text] = host_rows()) -> Text { "time,host,cpu\n{lines.join("")}" }

pub fn rows_of_host(name: Str) -> List<Text> { host_rows().filter(row => row.contains(name)) }

// Returns these minutes of rows for `count` sensors. Each reads ten times its number, but the third
// reads 80, and the fifth reads 90 from 09:40.
pub fn sensors(count: Size, minutes: Size = 40) -> Text {
  var text = "time,sensor,temp\n"
  for row in 0..minutes {
    for id in 1..=count {
      temp = if id == 3 { 80 } else if id == 5 and row >= 40 { 90 } else { 10 * id }
      text.add("{clock(row)},{id},{temp}\n")
    }
  }

  text
}
