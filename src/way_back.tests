// What she hears when a step is undone.
import ./listening { Listener }

fn news_of(edit listener: Listener, values: [Int]) -> List<Text> {
  news = listener.hears_live("time,v", values.map(value => "{value}"))
  news.filter(each => each.row >= 40).map(each => copy each.text)
}

test "a count that misses a sample and catches up isn't left at twice its size" {
  var listener = Listener.new()
  news = news_of(edit listener, List.filled(40, 100) + [0, 200] + List.filled(5, 100))
  way_back = "v stepped down from 200 to 100 at 09:42."
  expect news.last() == way_back and listener.ask(:whole_story).has(way_back)
}

test "nor is a brief hump left as a step up" {
  var listener = Listener.new()
  news = news_of(edit listener, List.filled(40, 100) + [500, 900, 500] + List.filled(5, 100))
  way_back = "v stepped down from 500 to 100 at 09:43."
  expect news == ["v stepped up from 100 to 500 at 09:40.", way_back]
  expect listener.ask(:whole_story).has(way_back)
}
