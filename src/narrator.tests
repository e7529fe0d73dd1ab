import ./signals { add_reading, noisy, series_of, through, wave }

// Returns all that's said as the values arrive one at a time.
fn heard(values: [F64]) -> List<Text> {
  var column = Series.new("cpu"), narrator = Narrator.new(), said = List<Text>()
  for value in values {
    add_reading(edit column, value)
    narrator.update(column)
    for sentence in narrator.tell_news(column) { said.push(sentence.text) }
  }

  said
}

test "a hill is told once, a part at a time" {
  hill = through([(0, 10.0), (60, 10.0), (120, 70.0), (200, 70.0), (260, 10.0), (400, 10.0)])
  said = heard(hill)
  expect said.size == 5
  expect said[0] == "cpu has been steady at 10 since 10:00."
  expect said[1].starts_with("cpu has been climbing since 10:10, from 10 to ")
  expect said[2] == "cpu climbed for 10 minutes, from 10 to 70, and is now leveling off at 70."
  expect said[3].starts_with("cpu has been falling since 10:33:20, from 70 to ")
  expect said[4] == "cpu fell for 10 minutes, from 70 to 10, and is now leveling off at 10."
}

test "a jump is told at once, and corrected if it was only a spike" {
  expect heard(List.filled(30, 10.0) + [80.0] + List.filled(100, 11.0)) == [
    "cpu has been steady at 10 since 10:00.",
    "cpu stepped up from 10 to 80 at 10:05.",
    "Correction for cpu: the step up that I reported at 10:05 was only a lone spike to 80. It came back to 11.",
  ]
}

test "rises and falls that turn out to be a cycle are corrected, and then it's quiet" {
  said = heard(List.filled_by(1000, at => F64(at % 24)))
  expect said.last_items(2) == [
    "Correction for cpu: the rises and steps down that I reported from 10:00 were really part of a regular swing.",
    "cpu has been swinging between 0 and 23 since 10:00, about 4 minutes to a swing.",
  ]
}

test "the end of a cycle is told" {
  said = heard(noisy(wave(300, 20.0, 50.0, 20.0) + List.filled(60, 50.0), 0.0, 0))
  expect said[said.size - 1].starts_with("cpu stopped swinging, and has been steady")
}

test "a plateau that was really a slow rise is corrected" {
  said = heard(noisy(through([(0, 50.0), (1000, 56.0)]), 1.0, 0))
  expect said.size == 3
  expect said[1]
    == "Correction for cpu: the steady stretch that I reported from 10:00 was really part of a rise."
  expect said[2].starts_with("cpu has been climbing since 10:00")
}

test "noise adds no sentences to a hill" {
  hill = through([(0, 10.0), (60, 10.0), (120, 70.0), (200, 70.0), (240, 20.0), (320, 20.0)])
  said = heard(noisy(hill, each(0.2, 1.0, 5.0), each(0..10)))
  expect said.size == 5 and not said.any(sentence => sentence.starts_with("Correction"))
}

test "a random walk is followed, without chatter" {
  var count = 0
  for seed in 0..10 {
    var walk = noisy(List.filled(600, 0.0), 1.0, seed)
    for at in 1..walk.size { walk[at] += walk[at - 1] }
    count += heard(noisy(walk, 0.0, seed)).size
  }

  // That's a sentence for every 20 to 60 readings.
  expect 100 <= count <= 300
}

test "regular spikes are told until they're a pattern, and again when they stop" {
  said = heard(List.filled_by(900, at => if at % 30 == 0 and 0 < at <= 600 { 80.0 } else { 10.0 }))
  expect said[3..] == [
    "cpu had a lone spike to 80 at 10:10, and came back to 10.",
    "cpu had a lone spike to 80 at 10:15, and came back to 10.",
    "Correction for cpu: the lone spikes that I reported from 10:05 were really part of a run of regular spikes.",
    "cpu has been spiking regularly since 10:05, about 5 minutes apart, peaking at 80.",
    "cpu stopped spiking. The last spike was 80 at 11:40.",
  ]
}

test "a step is still told soon after a spike" {
  said = heard(List.filled(30, 10.0) + [80.0] + List.filled(30, 10.0) + List.filled(3, 80.0))
  expect said.last() == "cpu stepped up from 10 to 80 at 10:10:10."
}

test "what isn't steady and has no other shape is said to have no clear trend" {
  // It swings at two paces that don't line up, and then it settles.
  (fast, slow) = (wave(70, 5.0, 50.0, 20.0), wave(70, 11.3, 0.0, 20.0))
  values = List.filled_by(70, at => fast[at] + slow[at]) + List.filled(100, 50.0)
  expect heard(noisy(values, 0.0, 0)) == [
    "cpu has had no clear trend since 10:00, between 11.82 and 88.01.",
    "cpu has been steady at 50 since 10:11:40.",
  ]
}

test "a slow fall in whole numbers isn't one steady stretch after another" {
  values = through([(0, 10.0), (200, 30.0), (260, 30.0), (460, 10.0)]).map(value => value.round())
  said = heard(values)
  expect said[said.size - 1].starts_with("cpu has been falling")
  expect not said.any(sentence => sentence.contains("steady between"))
}

test "a fast swing ends a plateau at once" {
  values = noisy(List.filled(60, 50.0) + wave(20, F64(each(7, 9, 11)), 50.0, 10.0), 0.5, each(0..3))
  var column = series_of(values[..60]), narrator = Narrator.new()
  for value in values[60..] {
    add_reading(edit column, value)
    narrator.update(column)
    expect narrator.tale.events.all(each => each.kind is not :level or each.last <= 63)
  }
}
