// What she hears of the groups themselves.
import system { FakeDisk }
import ./listening { Listener, hosts, replaced, sensors }

with Fs, Disk, FileInfo, FileControl = FakeDisk.new()

const too_many = "There are more than 200 groups by sensor, so I'm following only the first 200."

test "the opening counts the groups, and names up to ten" {
  (count, first) = each(
    (1, "There's 1 group by sensor: 1."),
    (10, "There are 10 groups by sensor: 1, 2, 3, 4, 5, 6, 7, 8, 9 and 10."),
    (11, "There are 11 groups by sensor."),
    (12, "There are 12 groups by sensor."),
    (200, "There are 200 groups by sensor."),
    (201, too_many),
  )

  var listener = Listener.new(by: "sensor")
  expect listener.after_saving(sensors(count)).filter(text => text.contains(" group")) == [first]
}

test "it counts only those that are kept" {
  var listener = Listener.new(by: "host", only: ["host=db", "host=cache"])
  expect listener.after_saving(hosts())[..2]
    == ["No row has host cache yet.", "There's 1 group by host: db."]
}

test "a later group is announced once, and in the next c" {
  var listener = Listener.new(by: "host"), text = "{hosts()}09:40,cache,5\n"
  arrival = "There's a new host, cache, at 09:40."
  _ = listener.after_saving(hosts())
  expect listener.after_saving(text) == [arrival]
  expect listener.after_saving("{text}09:41,cache,5\n") == []
  expect listener.ask(:catch_up)[..2] == ["Since you last caught up:", arrival]
  expect not listener.ask(:catch_up).has(arrival)
}

test "it's in c even if the file has since been replaced, and the groups are counted again" {
  var listener = Listener.new(by: "host")
  _ = listener.after_saving(hosts())
  _ = listener.after_saving("{hosts()}09:40,cache,5\n")
  expect listener.after_saving("host,v\nmail,1\n")[..2]
    == [replaced, "There's 1 group by host: mail."]
  expect listener.ask(:catch_up).has("There's a new host, cache, at 09:40.")
}

test "only the first 200 groups are followed, which is told once, and by s" {
  var listener = Listener.new(by: "sensor"), text = sensors(199, minutes: 1)
  _ = listener.after_saving(text)
  text.add("09:01,200,5\n09:01,201,5\n")
  expect listener.after_saving(text) == ["There's a new sensor, 200, at 09:01.", too_many]
  expect listener.after_saving("{text}09:02,202,5\n08:00,201,oops\n09:02,200,6\n") == []
  summary = listener.ask(:summary)
  expect summary[0] == too_many and summary.last() == "The latest sensor 200 temp is 6 at 09:02."
  expect listener.ask(:catch_up).has(too_many) and not listener.ask(:catch_up).has(too_many)
}
