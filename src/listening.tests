// Someone who follows a file, for the tests of several modules. The file is on a disk if the test
// saves it. Otherwise she's handed its lines, and the test needs no disk.
import io
import zone
import ./event { Event }
import ./follower { Follower, Growth }
import ./newsroom { Line, Newsroom, Request }
import ./sheet { Choices }

pub const bottom_up = "The newest row is first, so I'm reading from the bottom up."
pub const replaced = "The file was replaced, so I'm starting over."

// A sentence, and the first of the rows that `feed` had last added.
pub data Heard { row: Size, text: Text, about: Event? }

// `heard` has all that has been said, asked for or not. `feed` writes `header` above its first row.
pub type Listener {
  file: Follower,
  header: Text,
  row_count: Size = 0,
  batch_start: Size = 0,
  pub room: Newsroom,
  pub readonly now: Duration = 0s,
  pub readonly heard: List<Heard> = [],
}

fn pair_in(option: Str) -> (Text, Text) {
  (column, some(value)) = option.cut('=') else panic("it has no value")
  (column, value)
}

pub fn Listener.new(
  take columns: List<Text> = [],
  take by: Text? = none,
  only: [Str] = [],
  header: Str = "time,v",
) -> Listener {
  choices = Choices {
    columns,
    by,
    only: only.map(each => pair_in(each)),
    local_zone: zone.Zone.new_utc(),
  }

  Listener { file: Follower.new("log"), header, room: Newsroom.new(choices) }
}

fn Listener.listen_to(edit self, lines: [Line]) -> List<Text> {
  for line in lines {
    @heard.push(Heard { row: @batch_start, text: line.text, about: line.topic?.about })
  }

  lines.map(line => copy line.text)
}

pub fn Listener.news(edit self) -> List<Text> {
  lines = @room.tell_news()
  @listen_to(lines)
}

// Looks at the file four times a second, and returns the news.
pub fn Listener.wait(edit self, time: Duration) -> List<Text> {
  var news = List<Text>()
  for _ in 0..time.ms() / 250 {
    @now += 250ms
    @room.receive(@file.poll(), @now)
    news.append(@news())
  }

  news
}

pub fn Listener.after_saving(edit self, contents: [u8]) -> List<Text> {
  io.save("log", contents)
  @wait(500ms)
}

// Returns what's first said of a file on the disk.
pub fn opening_of(contents: Str) -> List<Text> {
  var listener = Listener.new()
  listener.after_saving(contents)
}

// Adds lines to the file, with nothing said of them yet. It's read in pieces if it `has_more`.
pub fn Listener.miss(edit self, lines: Str, has_more: Bool = false) {
  @room.receive(Growth { lines: copy lines.bytes, has_more }, @now)
}

// Adds lines to the file, and returns the news.
pub fn Listener.hear(edit self, lines: Str, has_more: Bool = false) -> List<Text> {
  @miss(lines, has_more)
  @news()
}

fn Listener.next_rows<T: Shown>(edit self, values: [T]) -> Text {
  first = @row_count
  (@batch_start, @row_count) = (first, first + values.size)
  heading = if first == 0 { "{@header}\n" } else { "" }
  "{heading}{rows(first, @row_count, row => "{values[row - first]}")}"
}

// Adds a row for each value, one at a time or all at once. Returns the news from the row `from` on.
// Rows that are added at once count as the first of them.
pub fn Listener.feed<T: Shown>(
  edit self,
  values: [T],
  is_live: Bool,
  from: Size = 0,
) -> List<Text> {
  var news = List<Text>()
  for batch in values.chunks(if is_live { 1 } else { values.size }) {
    lines = @next_rows(batch)
    said = @hear(lines)
    if @batch_start >= from { news.append(said) }
  }

  news
}

// Returns someone who has heard the values, and has pressed s and w.
pub fn after(values: [F64], is_live: Bool) -> Listener {
  var listener = Listener.new()
  _ = listener.feed(values, is_live)
  _ = listener.ask(:summary)
  _ = listener.ask(:whole_story)
  listener
}

// Returns someone who heard the opening on this many rows, and was away for the rest.
pub fn away_after(count: Size, values: [Int]) -> Listener {
  var listener = Listener.new()
  _ = listener.feed(values[..count], is_live: false)
  lines = listener.next_rows(values[count..])
  listener.miss(lines)
  listener
}

pub fn Listener.ask(edit self, request: Request) -> List<Text> {
  lines = @room.answer(request, none)
  @listen_to(lines)
}

// Returns what c tells, without its heading or how far the value has got.
pub fn Listener.changes(edit self) -> List<Text> {
  answer = @ask(:catch_up)
  copy answer[1..answer.size - 1]
}

pub fn Listener.has_heard(self, words: Str) -> Bool {
  @heard.any(line => line.text.contains(words))
}

// Returns the events that w tells.
pub fn Listener.story(edit self) -> List<Event> {
  @room.answer(:whole_story, none).filter_map(line => line.topic?.about)
}

// Returns all of a column's readings, such as "5 at 09:00", by pressing r until there are no more.
pub fn Listener.readings_of(edit self, name: Str) -> List<Text> {
  summary = @room.answer(:summary, none)
  latest = summary.first_where(line => line.text.starts_with("The latest {name} ")) else return []
  var topic = latest.topic, found = List<Text>()
  loop {
    page = @room.answer(:readings, topic)
    if page.size == 1 { return found }
    found = page[1..].map(line => copy line.text) + found
    topic = page[0].topic
  }
}

// There's a row a minute from 09:00.
pub fn clock(row: Int) -> Text {
  "{((9 + row / 60) % 24).zero_pad(2)}:{(row % 60).zero_pad(2)}"
}

// Returns these rows, each with its time and then its `cells`.
pub fn rows(from: Int, end: Int, cells: fn(Int) -> Text) -> Text {
  List.filled_by(end - from, at => "{clock(from + at)},{cells(from + at)}\n").join("")
}

// How a file is saved. One that's rewritten may be seen empty, or cut off at any byte.
pub type Saving = renamed | rewritten | empty_first | cut_first(u8)

pub fn Listener.hears_of(edit self, saving: Saving, text: Str) -> List<Text> {
  if saving is :renamed { return @after_saving(text) }
  cut = match saving {
    :cut_first(share) => text.size * share / 256
    :empty_first => 0
    else => text.size
  }

  file = io.open_to_write("log")
  file.resize(0)
  file.add(text.bytes[..cut])
  news = if cut < text.size { @wait(500ms) } else { List<Text>() }
  file.add(text.bytes[cut..])
  news + @wait(500ms)
}

// Returns these minutes of two hosts' rows. web is flat, and db climbs.
pub fn host_rows(from: Int = 0, end: Int = 40) -> List<Text> {
  List
    .filled_by(end - from, at => from + at)
    .flat_map(row => ["{clock(row)},web,20\n"] + ["{clock(row)},db,{30 + row}\n"])
}

pub fn hosts(lines: [Text] = host_rows()) -> Text { "time,host,cpu\n{lines.join("")}" }

pub fn rows_of_host(name: Str) -> List<Text> { host_rows().filter(row => row.contains(name)) }

// Returns these minutes of rows for `count` sensors. Each reads ten times its number, but the third
// reads 80, and the fifth reads 90 from 09:40.
pub fn sensors(count: Size, minutes: Size = 40) -> Text {
  var text = "time,sensor,temp\n"
  for row in 0..minutes {
    for id in 1..=count {
      temp = if id == 3 { 80 } else if id == 5 and row >= 40 { 90 } else { 10 * id }
      text.add("{clock(row)},{id},{temp}\n")
    }
  }

  text
}

const punctuation = ascii_set(",.")

// Returns A and B, if a sentence says that a value went "from A to B".
fn quoted_move(text: Str) -> (F64, F64)? {
  words = (try text.cut_text(" from ").1).words().list()
  [from, "to", to, ..] = words[..] else return none
  (try from.to_float(), try to.trim_chars(punctuation).to_float())
}

// Returns the sentences whose move didn't happen in that order, or didn't go the way that they say.
pub fn Listener.said_backward(self, values: [F64]) -> List<Text> {
  var untrue = List<Text>()
  for line in @heard {
    about = line.about else continue
    (from, to) = quoted_move(line.text) else continue

    // A plateau's sentence quotes the slope before it.
    stretch = values[(if about.kind is :level { 0 } else { about.first })..about.last + 1]
    is_in_order = stretch.find(from) is some(at) and stretch[at + 1..].has(to)
    is_up = line.text.contains(" climb") or line.text.contains(" up ")
    if not is_in_order or is_up != (from < to) { untrue.push(line.text) }
  }

  untrue
}

pub fn Listener.said_of_steadiness(self) -> List<Text> {
  @heard
    .map(line => copy line.text)
    .filter(text => text.contains("steady") or text.contains("leveling off"))
}
