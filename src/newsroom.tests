// What counts as news. What the fit makes of each shape is tested in that shape's own file.
import ./listening { Listener, after }

test "a change in any column is news, and is there when she catches up" {
  var listener = Listener.new()
  _ = listener.hear("a,b,c\n{"1,1,1\n".repeat(30)}")
  (name, row) = each(("a", "9,1,1\n"), ("b", "1,9,1\n"), ("c", "1,1,9\n"))
  listener.miss(row)
  step = "{name} stepped up from 1 to 9 at line 32."
  expect listener.room.has_news() and listener.news() == [step]
  expect not listener.room.has_news() and listener.ask(:catch_up).has(step)
}

test "trouble with the file is news, though the story is the same" {
  var listener = after(List.filled(30, 1.0), is_live: false)
  expect not listener.room.has_news()
  listener.room.note_trouble("it's gone")
  expect listener.room.has_news()
}
