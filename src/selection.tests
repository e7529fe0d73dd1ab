// What she hears when --only leaves rows out.
import system { FakeDisk }
import ./listening { Listener, bottom_up, clock, host_rows, hosts, rows_of_host }

with Fs, Disk, FileInfo, FileControl = FakeDisk.new()

const db_alone: List<Text> = [
  "cpu has 40 readings, from 09:00 to 09:39. The lowest is 30 at 09:00, and the highest is 69 at 09:39.",
  "cpu has been climbing since 09:00, from 30 to 69.",
]

test "one host's rows are told as if they were all that there is" {
  var listener = Listener.new(only: [each("host=db", "HOST=db", "2=db")])
  expect listener.after_saving(hosts()) == db_alone
  expect listener.after_saving("{hosts()}08:00,web,oops\n08:00,DB,1\n08:00,,1\n") == []
}

test "a line that doesn't fit the header may be hers, so it's still bad" {
  var listener = Listener.new(only: ["host=db"])
  expect listener.after_saving("{hosts()}09:40,d\n")[0]
    == "I couldn't use all of line 82: it has 2 cells, not 3."
}

test "a value that no row has is told once, and by s, until one has it" {
  var listener = Listener.new(only: ["host=db", "host=cache", "2=cache"])
  unmet = "No row has host cache yet."
  expect listener.after_saving(hosts()) == [unmet] + db_alone
  expect listener.after_saving(hosts(host_rows(0, 41))) == []
  expect listener.ask(:summary)[..2] == [unmet, "cpu has been climbing since 09:00, from 30 to 70."]
  expect not listener.ask(:catch_up).has(unmet)
  _ = listener.after_saving("{hosts(host_rows(0, 41))}09:41,cache,71\n")
  expect not listener.ask(:summary).has(unmet)
}

test "s says so even if there's nothing else to say" {
  (only, text, unmet) = each(
    ("host=cache", hosts(), "No row has host cache yet."),
    ("host=", hosts(), "No row has an empty host yet."),
    ("2=db", "", "No row has column 2 db yet."),
  )

  var listener = Listener.new(only: [only])
  expect listener.after_saving(text) == [unmet, "There are no readings yet."]
  expect listener.ask(:summary) == [unmet, "There's nothing to describe yet."]
}

test "a missing column is told, and nothing is described" {
  var listener = Listener.new(only: ["host=db", "zone=a", "zone=b"])
  expect listener.after_saving(hosts()) == [
    "The file has no column called zone. It has time, host and cpu.",
    "There are no readings yet.",
  ]
}

test "a column keeps its name under a new header, and in a save that begins with that" {
  var listener = Listener.new(only: ["2=db"]), later = "time,cpu,host\n09:40,70,db\n09:40,20,web\n"
  _ = listener.after_saving(hosts() + later)
  expect listener.after_saving("{later}09:41,71,db\n") == []
  expect listener.readings_of("cpu") == List.filled_by(42, row => "{30 + row} at {clock(row)}")
}

test "a save carries on though it shares only rows that are ignored" {
  var listener = Listener.new(only: ["host=web"])
  _ = listener.after_saving(hosts())
  expect listener.after_saving(hosts(host_rows(39, 42)[1..])) == []
  expect listener.readings_of("cpu").size == 42
}

test "the rows that are kept decide which way the file is read" {
  (web, db) = (rows_of_host("web"), rows_of_host("db"))
  var listener = Listener.new(only: ["host=db"])
  if each(true, false) {
    expect listener.after_saving(hosts(web + db.reversed())) == [bottom_up] + db_alone
  } else {
    expect listener.after_saving(hosts(web.reversed() + db)) == db_alone
  }
}

test "a newest-first file doesn't start over while she waits for a value" {
  var listener = Listener.new(only: ["host=cache"])
  expect listener.after_saving(hosts(host_rows().reversed()))[0] == bottom_up
  expect listener.after_saving(hosts(["09:41,cache,5\n"] + host_rows(0, 41).reversed()))
    == ["cpu has one reading, 5 at 09:41."]
}

type Word = red | green | blue

test "a row is kept if it has one of the values given for each column named" (
  cells: List<(Word, Word)>,
  firsts: List<Word>,
  seconds: List<Word>,
) {
  only = firsts.map(word => "a={word}") + seconds.map(word => "b={word}")
  var listener = Listener.new(only: only.map(each => each[..]))
  var text = "a,b,v\n"
  var kept = List<Text>()
  for row, (a, b) in cells {
    text.add("{a},{b},{row}\n")
    if (firsts.is_empty() or firsts.has(a)) and (seconds.is_empty() or seconds.has(b)) {
      kept.push("{row} at line {row + 2}")
    }
  }

  _ = listener.after_saving(text)
  expect listener.readings_of("v") == kept
}
