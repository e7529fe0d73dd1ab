// What she hears of the groups themselves.
import system { FakeDisk }
import ./listening { Listener, clock, hosts, replaced, sensors }

with Fs, Disk, FileInfo, FileControl = FakeDisk.new()

const too_many = "There are more than 200 groups by sensor, so I'm following only the first 200."

test "the opening counts the groups, and names up to ten" {
  (count, first) = each(
    (1, "There's 1 group by sensor: 1."),
    (10, "There are 10 groups by sensor: 1, 2, 3, 4, 5, 6, 7, 8, 9 and 10."),
    (11, "There are 11 groups by sensor."),
    (12, "There are 12 groups by sensor."),
    (200, "There are 200 groups by sensor."),
    (201, too_many),
  )

  var listener = Listener.new(by: "sensor")
  expect listener.after_saving(sensors(count)).filter(text => text.contains(" group")) == [first]
}

test "it counts only those that are kept" {
  var listener = Listener.new(by: "host", only: ["host=db", "host=cache"])
  expect listener.after_saving(hosts())[..2]
    == ["No row has host cache yet.", "There's 1 group by host: db."]
}

test "a later group is announced once, and in the next c" {
  var listener = Listener.new(by: "host"), text = "{hosts()}09:40,cache,5\n"
  arrival = "There's a new host, cache, at 09:40."
  _ = listener.after_saving(hosts())
  expect listener.after_saving(text) == [arrival]
  expect listener.after_saving("{text}09:41,cache,5\n") == []
  expect listener.ask(:catch_up)[..2] == ["Since you last caught up:", arrival]
  expect not listener.ask(:catch_up).has(arrival)
}

test "it's in c even if the file has since been replaced, and the groups are counted again" {
  var listener = Listener.new(by: "host")
  _ = listener.after_saving(hosts())
  _ = listener.after_saving("{hosts()}09:40,cache,5\n")
  expect listener.after_saving("host,v\nmail,1\n")[..2]
    == [replaced, "There's 1 group by host: mail."]
  expect listener.ask(:catch_up).has("There's a new host, cache, at 09:40.")
}

test "only the first 200 groups are followed, which is told once, and by s" {
  var listener = Listener.new(by: "sensor"), text = sensors(199, minutes: 1)
  _ = listener.after_saving(text)
  text.add("09:01,200,5\n09:01,201,5\n")
  expect listener.after_saving(text) == ["There's a new sensor, 200, at 09:01.", too_many]
  expect listener.after_saving("{text}09:02,202,5\n08:00,201,oops\n09:02,200,6\n") == []
  summary = listener.ask(:summary)
  expect summary[0] == too_many and summary.last() == "The latest sensor 200 temp is 6 at 09:02."
  expect listener.ask(:catch_up).has(too_many) and not listener.ask(:catch_up).has(too_many)
}

test "with more than six stories, the opening describes none, and c counts those that are the same" {
  var listener = Listener.new(by: "sensor")
  var step = "sensor 5 temp stepped up from 50 to 90 at 09:40."
  expect listener.after_saving(sensors(8)) == [
    "There are 8 groups by sensor: 1, 2, 3, 4, 5, 6, 7 and 8.",
    "Press g to compare them, or s to hear each.",
  ]

  news = [step, "sensor 5 temp has been steady at 90 since 09:40."]
  expect listener.after_saving(sensors(8, minutes: 60)) == news
  expect listener.ask(:catch_up)[1..]
    == news[..] + [
      "sensor 5 temp has gone from 50 at 09:39 to 90 at 09:59.",
      "The other 7 stories are the same.",
    ]
  expect listener.ask(:catch_up)[1..] == ["All 8 stories are the same."]
  expect listener.ask(:summary).size == 16
}

test "it takes --by, and seven stories that have readings" {
  (by, row, is_brief) = each<(Text?, Text, Bool)>(
    ("id", "x,1,2,3,4,5,6,7", true),
    ("id", "x,1,2,3,4,5,6,", false),
    (none, "x,1,2,3,4,5,6,7", false),
  )

  var listener = Listener.new(by: by)
  opening = listener.after_saving("id,a,b,c,d,e,f,g\n{row}\n")
  expect opening.any(text => text.contains("has one reading")) == not is_brief
  expect listener.ask(:catch_up).any(text => text.contains("no new readings")) == not is_brief
  expect listener.wait(31s)[0].contains(" of 7 stories ") == is_brief
}

test "c says when just one story is the same, and doesn't count none" {
  var listener = Listener.new(by: "id"), text = "id,a,b,c,d,e,f,g\n{"x,1,1,1,1,1,1,1\n".repeat(30)}"
  (last, ending) = each(
    ("1", "The other story is the same."),
    ("9", "x g has gone from 1 at line 31 to 9 at line 32."),
  )
  _ = listener.after_saving(text)
  _ = listener.after_saving("{text}x,9,9,9,9,9,9,{last}\n")
  expect listener.ask(:catch_up).last() == ending
}

test "what the opening left out counts as reported, so it's corrected" {
  var listener = Listener.new(by: "sensor"), text = sensors(8, minutes: 41)
  _ = listener.after_saving(text)
  expect listener.after_saving("{text}09:41,5,50\n") is [only]
    and only.starts_with("Correction for sensor 5 temp: the step up")
}

test "a short opening doesn't swallow the correction of what she had already asked" {
  var listener = Listener.new(by: "sensor")
  listener.miss(sensors(8, minutes: 41))
  expect listener.ask(:summary).has("sensor 5 temp stepped up from 50 to 90 at 09:40.")
  expect listener.hear("09:41,5,50\n") is [_groups, _hint, correction]
    and correction.starts_with("Correction for sensor 5 temp")
}

// Returns a row for each of these sensors, this many seconds after 09:00.
fn second_of(ids: Size, second: Size) -> Text {
  List
    .filled_by(ids, at => "{clock(second / 60)}:{(second % 60).zero_pad(2)},{at + 1},5\n")
    .join("")
}

test "more than six that stop or resume together are counted" {
  var listener = Listener.new(by: "sensor")
  text = "time,sensor,temp\n{List.filled_by(40, second => second_of(8, second)).join("")}"
  _ = listener.after_saving(text)
  expect listener.wait(35s) == ["No readings of 8 stories have arrived for 30 seconds or more."]
  (count, named) = each(
    (7, "7 stories"),
    (
      6,
      "sensor 1 temp, sensor 2 temp, sensor 3 temp, sensor 4 temp, sensor 5 temp and sensor 6 temp",
    ),
  )

  expect listener.after_saving(text + second_of(count, 75))
    == ["Readings of {named} are arriving again."]
}

test "g lists the highest first, and ties in the groups' order" {
  var listener = Listener.new(by: "sensor")
  _ = listener.after_saving(sensors(8))
  expect listener.ask(:comparison)[..4] == [
    "The latest temp by sensor, highest first:",
    "sensor 3 is 80 at 09:39.",
    "sensor 8 is 80 at 09:39.",
    "sensor 7 is 70 at 09:39.",
  ]
}

test "g lists the first 200 groups, and no other" {
  var listener = Listener.new(by: "sensor")
  _ = listener.after_saving(sensors(201))
  expect listener.ask(:comparison)[1..].filter_map(text => text.words().get(1)?.to_int()).sorted()
    == List.filled_by(200, at => at + 1)
}

test "g goes by values and not their text, dates an old one, and leaves out a group with none" {
  var listener = Listener.new(by: "host")
  _ = listener.after_saving(hosts([
    "2027-01-08 09:39,db,1e1\n2027-01-09 09:00,a,-0\n2027-01-09 09:00,b,0\n2027-01-09 09:00,c,NA\n",
    "2027-01-09 09:00,web,99\n2027-01-09 09:01,web,9.50\n2027-01-09 09:02,web,\n",
  ]))
  expect listener.ask(:comparison)[1..] == [
    "db is 1e1 at 09:39 on 8 January.",
    "web is 9.50 at 09:01.",
    "a is -0 at 09:00.",
    "b is 0 at 09:00.",
  ]
}

test "without --by, g has nothing to compare" {
  var listener = Listener.new()
  _ = listener.after_saving(hosts())
  expect listener.ask(:comparison) == ["There are no groups to compare."]
}
