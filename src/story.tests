import ./signals { series_of, through }

fn story_of(values: [F64]) -> Story {
  var story = Story.new()
  story.update(series_of(values))
  story
}

fn Story.listed(self) -> Text {
  @events.map(each => "{each.kind} {each.first}-{each.last}").join(", ")
}

test "trends that meet share the reading at their corner" {
  expect story_of(through([(0, 10.0), (40, 10.0), (80, 90.0), (120, 10.0)])).listed()
    == "level 0-40, rise 40-80, fall 80-119"
}

test "a rise that changes its pace is still one rise, unless it gets five times as fast" {
  expect story_of(through([(0, 0.0), (50, 50.0), (100, 295.0)])).listed() == "rise 0-99"
  expect story_of(through([(0, 0.0), (50, 250.0), (100, 275.0)])).listed() == "rise 0-99"
  expect story_of(through([(0, 0.0), (50, 50.0), (100, 300.0)])).listed()
    == "rise 0-50, faster_rise 50-99"
}

test "a rise has to have lasted 20 readings, to have a pace to beat" {
  expect story_of(through([(0, 0.0), (19, 19.0), (49, 169.0)])).listed()
    == "rise 0-19, faster_rise 19-48"
  expect story_of(through([(0, 0.0), (18, 18.0), (48, 168.0)])).listed() == "rise 0-47"
}

test "eight fast moves are a faster rise, which goes on if it slows, and seven aren't" {
  expect story_of(through([(0, 0.0), (400, 400.0), (408, 480.0), (450, 522.0)])).listed()
    == "rise 0-400, faster_rise 400-449"
  expect story_of(through([(0, 0.0), (400, 400.0), (407, 470.0), (450, 513.0)])).listed()
    == "rise 0-449"
}

test "a step comes between two trends, and a spike inside one" {
  var values = List.filled(30, 10.0) + List.filled(30, 50.0)
  values[45] = 0.0
  story = story_of(values)
  expect story.listed() == "level 0-29, step_up 29-30, dip 45-45, level 30-59"
  expect story.readings_in(story.events[3]).size == 29 and story.is_ongoing(story.events[3])
}

test "a step that turns out to be a spike is accounted for by that" {
  values = List.filled(30, 10.0) + [50.0, 10.0]
  step = story_of(values[..31]).events[1]
  story = story_of(values)
  expect step.kind is :step_up and story.account_of(step)?.kind == :spike
}

test "a slope takes unclear values only until they plainly go back" {
  values = [5.0, 7.0, 6.5, 8.0, 2.0, 9.0]
  expect joint(values, 0, 5, :rise, visible: 1.0) == 3
  expect joint(values, 0, 5, :fall, visible: 1.0) == 0
}
