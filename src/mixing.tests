import system { FakeDisk }
import ./listening { Listener, host_rows, hosts }

with Fs, Disk, FileInfo, FileControl = FakeDisk.new()

fn warning(column: Str) -> Text {
  "Rows with the same time differ in {column}, so I may be mixing stories. Try --by or --only."
}

fn warnings(said: [Text]) -> List<Text> { said.filter(text => text.contains("mixing")) }

test "she's warned of mixed hosts once, and not by any key" {
  var listener = Listener.new(each(List<Text>(), ["cpu"]))
  expect listener.after_saving(hosts())[0] == warning("host")
  later = listener.after_saving(hosts(host_rows(0, 50)))
  expect warnings(later + listener.ask(:summary) + listener.ask(:catch_up)) == []
}

test "only successive rows of a group count, among those that are kept" {
  text = "time,host,metric,value\n09:00,web,cpu,20\n09:00,db,cpu,30\n09:00,web,mem,900\n"
  (by, only, column) = each<(Text?, List<Text>, Text?)>(
    (none, [], "host"),
    ("host", [], "metric"),
    ("metric", [], "host"),
    (none, ["host=web"], "metric"),
    (none, ["host=web", "host=db"], "host"),
    (none, ["host=db"], none),
    ("host", ["metric=cpu"], none),
  )

  var listener = Listener.new(by: by, only: only.map(option => option[..]))
  expect warnings(listener.after_saving(text)).first() == column.map(name => warning(name))
}

test "it takes one time, and the leftmost column that has never held a number" {
  (lines, column) = each<(Text, Text?)>(
    ("time,a,b,v 09:00,x,x,1 09:00,y,y,1", "a"),
    ("time,a,b,v 09:00,x,x,1 09:00:00,x,,1", "b"),
    ("time,a,b,v 09:00,7,x,1 09:01,x,x,1 09:01,y,y,1", "b"),
    ("time,a,b,v 09:00,x,x,1 time,b,c,a,v 09:00,x,z,y,1", "a"),
    ("time,a,v 09:00,7,1 time,v,a 09:01,1,x 09:01,1,y", none),
    ("t,a,v 5,x,1 5,y,1", "a"),
    ("time,a,v 09:00,x,1 09:00,7,1", none),
    ("time,a,v 09:00,x,1 09:00,x,2", none),
    ("time,a,v 09:00:00,x,1 09:00:01,y,1 09:00:00,z,1", none),
    ("time,a,v ,x,1 ,y,1 NA,x,1 NA,y,1", none),
    ("a,v x,1 y,1", none),
  )

  var listener = Listener.new()
  news = listener.after_saving("{lines.replace(" ", "\n")}\n")
  expect warnings(news).first() == column.map(name => warning(name))
}
