// What she hears of each group's story, with --by.
import random
import system { FakeDisk }
import ./follower { Growth }
import ./listening { Listener, Saving, bottom_up, clock, host_rows, hosts, replaced, rows_of_host }
import ./signals { Strokes, draw, noisy, time_of }

with Fs, Disk, FileInfo, FileControl = FakeDisk.new()

const two_stories: List<Text> = [
  "There are 2 groups by host: web and db.",
  "web cpu has 40 readings, from 09:00 to 09:39. Every one is 20.",
  "web cpu has been steady at 20 since 09:00.",
  "db cpu has 40 readings, from 09:00 to 09:39. The lowest is 30 at 09:00, and the highest is 69 at 09:39.",
  "db cpu has been climbing since 09:00, from 30 to 69.",
]

test "each host has its own story, whether the rows are mixed, sorted by host or newest first" {
  var listener = Listener.new(by: each("host", "2"))
  lines = if each(true, false) { host_rows() } else { rows_of_host("web") + rows_of_host("db") }
  if each(true, false) {
    expect listener.after_saving(hosts(lines)) == two_stories
  } else {
    expect listener.after_saving(hosts(lines.reversed())) == [bottom_up] + two_stories
  }
}

// Returns the sentences of s that give each story's latest reading.
fn Listener.latest(edit self) -> List<Text> {
  @ask(:summary).filter_map(text => text.strip_prefix("The latest ").map(rest => copy rest))
}

test "groups come in the order first read, each with its columns, and are matched exactly" {
  var listener = Listener.new(by: "id")
  _ = listener.after_saving("id,a,b\nx,,1\n7,2,3\nX,4,\nid,c,a\n07,5,\nx,6,7\n")
  expect listener.latest().map(text => copy text.cut_text(" is ").0)
    == ["x a", "x b", "x c", "id 7 a", "id 7 b", "X a", "id 07 c"]
}

test "the grouping column isn't followed, even if she asks" {
  var listener = Listener.new(["v", "id"], by: "id")
  expect not listener.after_saving("id,v\n1,5\n").any(text => text.contains("no numbers"))
  expect listener.latest() == ["id 1 v is 5 at line 2."]
}

test "nor is it taken for the time" {
  (by, text, latest) = each(
    (
      "date",
      "date,time,v\n2027-01-08,10:00,5\n2027-01-09,10:00,6\n",
      "2027-01-08 v is 5 at 10:00.",
    ),
    ("t", "t,v\n3,5\n", "t 3 v is 5 at line 2."),
    ("shift", "shift,when,v\n08:00,10:00,5\n", "08:00 v is 5 at 10:00."),
    ("1", "1799488980,5\n", "column 1 1799488980 column 2 is 5 at line 1."),
    ("3", "time,v\n10:00,4\nv,w,time\n5,,10:01\n", "10:01 v is 5 at line 4."),
  )

  var listener = Listener.new(by: by)
  _ = listener.after_saving(text)
  expect listener.latest()[0] == latest
}

test "a missing grouping column is told, and nothing is described" {
  var listener = Listener.new(by: "zone")
  expect listener.after_saving(hosts()) == [
    "The file has no column called zone. It has time, host and cpu.",
    "There are no readings yet.",
  ]
}

test "--only picks the rows that are grouped" {
  lines = List.filled_by(40, row => {
    ["web,cpu,20"[..], "web,mem,900", "db,cpu,{30 + row}", "db,mem,500", ",mem,1"]
      .map(cells => "{clock(row)},{cells}\n")
      .join("")
  })

  var listener = Listener.new(by: "host", only: ["metric=cpu"])
  _ = listener.after_saving("time,host,metric,value\n{lines.join("")}")
  expect listener.ask(:summary) == [
    "web value has been steady at 20 since 09:00.",
    "The latest web value is 20 at 09:39.",
    "db value has been climbing since 09:00, from 30 to 69.",
    "The latest db value is 69 at 09:39.",
  ]
}

test "groups carry on under a new header, and each has its own clock" {
  var listener = Listener.new(by: each("host", "2")), text = hosts()
  _ = listener.after_saving(text)
  text.add("time,cpu,host\n09:40,70,db\n09:41,3,\n09:42,7,NA\n")
  expect listener.after_saving(text)
    == ["I couldn't use all of line 84: it has no host.", "There's a new host, NA, at 09:42."]
  expect listener.ask(:summary).has("db cpu has been climbing since 09:00, from 30 to 70.")
  expect listener.latest()
    == ["web cpu is 20 at 09:39.", "db cpu is 70 at 09:40.", "NA cpu is 7 at 09:42."]
  text.add("09:40,20,web\n")
  expect listener.after_saving(text) == []
  expect listener.after_saving("{text}09:30,20,web\n") is [only]
    and only.starts_with("The time goes back at line 87.")
}

test "a new header on top of a newest-first file doesn't change the grouping column" {
  var listener = Listener.new(by: "2"), text = hosts(host_rows().reversed())
  _ = listener.after_saving(text)
  expect listener.after_saving("time,cpu,host\n09:40,70,db\n{text}") == []
  expect listener.latest() == ["web cpu is 20 at 09:39.", "db cpu is 70 at 09:40."]
}

test "a save that lacks the grouping column is a new story, and its number is looked up again" {
  var listener = Listener.new(by: "2"), text = hosts(host_rows().reversed())
  _ = listener.after_saving(text)
  news = listener.after_saving("time,zone,cpu\n09:40,east,70\n{each("", text[..])}")
  expect (news + listener.wait(2s)).has(replaced)
  expect listener.latest() == ["east cpu is 70 at 09:40."]
}

test "under a header with no grouping column, each row is a bad line" {
  var listener = Listener.new(by: each("host", "2"))
  expect listener.after_saving("{hosts()}time,cpu\n09:40,5\n")[0]
    == "I couldn't use all of line 83: it has no host."
}

test "each group passes midnight for itself" {
  evening = List.filled_by(20, row => "{clock(890 + row)},web,5\n")
  morning = List.filled_by(20, row => "{clock(120 + row)},db,5\n")
  var listener = Listener.new(by: "host")
  news = listener.after_saving(hosts(List.filled_by(20, row => evening[row] + morning[row])))
  expect not news.any(text => text.contains("goes back"))
  expect listener.ask(:detail)[0] == "The steady stretch in web cpu has 20 readings in 19 minutes."
}

test "it's read from the bottom up if some group's times go back, and none's go forward" {
  (cells, is_reversed) = each(
    ("10:02,a 10:01,a 10:00,a 10:05,b 10:04,b 10:09,c", true),
    ("10:02,a 10:01,a 10:00,a 09:04,b 09:05,b", false),
    ("10:03,a 10:02,b 10:01,a 10:00,b", false),
    ("10:03,a 10:02,a 10:01,b 10:01,b 10:01,b", false),
  )

  var listener = Listener.new(by: "host")
  news = listener.after_saving(hosts(cells.words().map(each => "{each},5\n")))
  expect news.has(bottom_up) == is_reversed
}

test "a host that died yesterday doesn't sound current" {
  lines = rows_of_host("db").map(row => "2027-01-08 {row}")
    + rows_of_host("web").map(row => "2027-01-09 {row}")
  var listener = Listener.new(by: "host")
  _ = listener.after_saving(hosts(lines + ["2027-01-10 09:00,cache,NA\n"]))
  expect listener.latest() == ["db cpu is 69 at 09:39 on 8 January.", "web cpu is 20 at 09:39."]
}

test "a host that stops is told, though another goes on" {
  var listener = Listener.new(by: "host"), news = List<Text>()
  var text = hosts(host_rows().map(row => "09:00:{row[3..]}"))
  _ = listener.after_saving(text)
  for second in 40..75 {
    text.add("09:0{second / 60}:{(second % 60).zero_pad(2)},web,20\n")
    news.append(listener.after_saving(text) + listener.wait(500ms))
  }

  expect news == ["No readings of db cpu have arrived for 30 seconds or more."]
}

type Host = web | db | cache

// Returns what s and w say of the story with this name, as if it were called cpu.
fn Listener.story_of(edit self, name: Str) -> List<Text> {
  summary = @room.answer(:summary, none).filter(line => line.text.contains(name))
  whole = @room.answer(:whole_story, (summary.last() else return []).topic)
  (summary + whole).map(line => line.text.replace(name, "cpu"))
}

// One host's graph, whose rows are `gap` minutes apart from the minute `start`.
data Graph { strokes: Strokes, start: u16, gap: u8 }

fn Graph.rows(self, host: Host) -> List<Text> {
  var height = 0.0
  values = noisy(draw(@strokes, edit height), 1.0, @start)
  List.filled_by(values.size, at => "{clock(@start + at * (@gap + 1))},{host},{values[at]}\n")
}

test "however the rows are mixed, each group is told as it would be alone" (
  graphs: (Graph, Graph, Graph),
  seed: u16,
  batch: u8,
) {
  set_time_limit(120s)
  own = [graphs.0.rows(:web), graphs.1.rows(:db), graphs.2.rows(:cache)]
  var rng = random.new(u64(seed)), turns = List<Host>(), taken = [0; 3]
  for host in Host.all { turns.grow_by(own[Int(host)].size, host) }
  if seed % 4 != 0 { rng.shuffle(edit turns) }

  // Each batch of rows arrives at once, but the shared file is read a row at a time.
  var grouped = Listener.new(by: "host"), picked = Listener.new(only: ["host=db"])
  var alone = Host.all.map(_ => Listener.new())
  _ = grouped.hear(hosts([]))
  _ = picked.hear(hosts([]))
  for edit listener in alone { _ = listener.hear(hosts([])) }
  for arrivals in turns.chunks(4 * batch + 1) {
    var gained: List<Text> = ["", "", ""]
    for host in arrivals {
      row = own[Int(host)][taken[Int(host)]]
      taken[Int(host)] += 1
      gained[Int(host)].add(row)
      _ = grouped.hear(row, has_more: true)
      _ = picked.hear(row, has_more: true)
    }

    _ = grouped.hear("")
    _ = picked.hear("")
    for at, lines in gained { _ = alone[at].hear(lines) }
  }

  for host in Host.all {
    story = alone[Int(host)].story_of("cpu")
    expect grouped.story_of("{host} cpu") == story
    if host is :db { expect picked.story_of("cpu") == story }
  }
}

test "where a long file's pieces end has no say in a group's story" {
  seed = each(0..10)
  var walk = noisy(List.filled(400, 0.0), 1.0, seed)
  for at in 1..walk.size { walk[at] += walk[at - 1] }
  lines = List.filled_by(walk.size, at => "{clock(at)},db,{walk[at].to_fixed(2)}\n")
  var alone = Listener.new(), is_grouped = each(true, false)
  var mixed = if is_grouped { Listener.new(by: "host") } else { Listener.new(only: ["host=db"]) }
  _ = alone.hear(hosts(lines))
  _ = mixed.hear(hosts([]), has_more: true)
  for piece in lines.chunks(7) { _ = mixed.hear(piece.join(""), has_more: true) }
  _ = mixed.hear("09:00,web,20\n")
  expect mixed.story_of(if is_grouped { "db cpu" } else { "cpu" }) == alone.story_of("cpu")
}

test "a long file is told the same way with no options, and whatever else its rows hold" {
  set_time_limit(120s)
  var walk = noisy(List.filled(600, 0.0), 1.0, each(0..6))
  for at in 1..walk.size { walk[at] += walk[at - 1] }
  lines = List.filled_by(walk.size, at => "{time_of(at)},web,{walk[at].to_fixed(2)},")
  var short = Listener.new()
  _ = short.after_saving("time,host,cpu,note\n{lines.join("\n")}\n")
  story = short.story_of("cpu")

  note = "{"x".repeat(30_000)}\n"
  var plain = Listener.new(), picked = Listener.new(only: ["host=web"])
  _ = plain.after_saving("time,host,cpu,note\n{lines.join(note)}{note}") + plain.wait(5s)
  _ = picked.wait(5s)
  expect not story.is_empty() and plain.story_of("cpu") == story and picked.story_of("cpu") == story
}

test "c has the last reading of a file that was replaced while it was being read" {
  var listener = Listener.new(by: "host")
  _ = listener.hear(hosts(), has_more: true)
  listener.room.receive(Growth { lines: copy "host,v\nmail,1\n".bytes, is_replaced: true }, 0s)
  expect listener.ask(:catch_up).has("db cpu has been climbing since 09:00, from 30 to 69.")
}

// A save adds a row for each of these hosts, maybe under a new header, and keeps some share of the
// rows before them.
type Arrivals = List<Host> where it.size <= 5
data Save { added: Arrivals, swaps_columns: Bool, kept: u8, saving: Saving }

// Writes rows, each of which has its number for a value, and says if its header is swapped.
fn file_with(lines: [(Int, Host, Bool)]) -> Text {
  var text = ""
  for at, (row, host, is_swapped) in lines {
    if at == 0 or is_swapped != lines[at - 1].2 {
      text.add(if is_swapped { "time,cpu,host\n" } else { "time,host,cpu\n" })
    }

    text.add(if is_swapped { "{clock(row)},{row},{host}\n" } else { "{clock(row)},{host},{row}\n" })
  }

  text
}

test "each kept row counts once, in its own group, across new headers and saves" (
  saves: List<Save>,
  is_by_number: Bool,
  is_choosy: Bool,
  is_newest_first: Bool,
) {
  column = if is_by_number { "2" } else { "host" }
  only: List<Text> = if is_choosy { ["{column}=web", "host=db"] } else { [] }
  var listener = Listener.new(by: column, only: only.map(option => option[..]))
  var lines = List.filled_by(3, row => (Int(row), Host.web, false)), is_swapped = false
  for save in [Save { added: [], swaps_columns: false, kept: 255, saving: :renamed }][..]
      + saves.first_items(8) {
    from = lines.size - 1 - lines.size * save.kept / 256
    if save.swaps_columns { is_swapped = not is_swapped }
    for host in save.added { lines.push((lines.size, host, is_swapped)) }
    text = file_with(if is_newest_first { lines[from..].reversed() } else { copy lines[from..] })
    news = listener.hears_of(save.saving, text) + listener.wait(2s)
    expect not news.any(said => said == replaced or said.contains(" line "))
  }

  for host in Host.all {
    is_kept = not is_choosy or host is not :cache
    expect listener.readings_of("{host} cpu")
      == lines.filter(line => line.1 == host and is_kept).map(line => "{line.0} at {clock(line.0)}")
  }
}
