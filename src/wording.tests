// What she hears of a value that goes "from A to B".
import ./listening { after }
import ./signals { drifting, noisy }

test "a swing and a half isn't one climb" {
  var listener = after(List.filled(40, 100.0) + drifting(42, 16.0, 20.0, -0.5), each(true, false))
  expect listener.ask(:whole_story)[2..7] == [
    "v climbed from 100 to 118 for 4 minutes, until 09:44.",
    "v fell from 118 to 74 for 8 minutes, until 09:52.",
    "v climbed from 74 to 110 for 8 minutes, until 10:00.",
    "v fell from 110 to 66 for 8 minutes, until 10:08.",
    "v climbed from 66 to 102 for 8 minutes, until 10:16.",
  ]
  expect not listener.heard.any(line => line.text.contains("from 66 to 118"))
}

test "a swing that grows isn't one fall" {
  listener = after(drifting(70, 10.0, 20.0, 0.5), each(true, false))
  expect not listener.heard.any(line => line.text.contains("from 151 to 104"))
}

test "a value that's said to go from A to B was at A first, however it wanders" (
  moves: List<i8>,
  seed: u16,
  is_live: Bool,
) {
  set_time_limit(120s)
  var values = noisy(moves.map(move => F64(move)) + List.filled(200, 0.0), 1.0, seed)
  for at in 1..values.size { values[at] += values[at - 1] }
  values = noisy(values, 0.0, 0)
  expect after(values, is_live).said_backward(values) == []
}
