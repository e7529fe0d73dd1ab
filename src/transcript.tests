// Returns a transcript whose page has three rows, after these lines have been said one by one.
fn after_saying(lines: [Str]) -> Transcript {
  var transcript = Transcript.new()
  transcript.resize(20, 3)
  for line in lines {
    transcript.add(line)
    transcript.advance(may_turn_page: true)
  }

  transcript
}

// Returns the page, with > before the cursor's row.
fn Transcript.shown(self) -> Text {
  range_of(@top, @bottom)
    .map(row => "{if @cursor == row { ">" } else { "" }}{@rows[row].text}")
    .join("|")
}

fn range_of(from: Size, to: Size) -> List<Size> { List.filled_by(to - from, i => Size(from + i)) }

test "a full page gives way to a fresh one, but only when it may" {
  var transcript = after_saying(["a", "b", "c"])
  transcript.add("d")
  transcript.advance(may_turn_page: false)
  expect transcript.shown() == "a|b|c" and not transcript.is_up_to_date()
  transcript.advance(may_turn_page: true)
  expect transcript.shown() == "d" and transcript.is_up_to_date()
}

test "a sentence isn't split between pages if it fits on one" {
  expect after_saying(["a", "b", "this takes two rows of the page"]).shown()
    == "this takes two rows|of the page"
}

test "the cursor moves by rows and pages, and off the end to listen" {
  var transcript = after_saying(["a", "b", "c", "d"])
  transcript.move_up(1)
  expect transcript.shown() == ">d"
  transcript.move_up(1)
  expect transcript.shown() == "a|b|>c"
  transcript.move_up(100)
  expect transcript.shown() == ">a|b|c"
  transcript.next_page()
  expect transcript.shown() == ">d"
  transcript.move_down(1)
  expect transcript.shown() == "d" and transcript.is_listening()
}

test "a long answer waits at its first row, and the rest can be passed over" {
  var transcript = after_saying(["a"])
  transcript.show_answer(["1", "2", "3", "4"])
  expect transcript.shown() == ">1|2|3"
  transcript.listen()
  expect transcript.shown() == "" and transcript.is_up_to_date()
}

test "a short answer leaves her listening, or takes her cursor if she was reading" {
  var transcript = after_saying(["a"])
  transcript.show_answer(["1"])
  expect transcript.shown() == "a|1"
  transcript.move_up(2)
  transcript.show_answer(["2"])
  expect transcript.shown() == "a|1|>2"
}

test "a resize keeps the cursor on the same words" {
  var transcript = after_saying(["a", "this takes two rows of the page"])
  transcript.move_up(1)
  transcript.resize(8, 2)
  expect transcript.shown() == ">of the|page"
}

type Step = say(Text) | answer(List<Text>) | up(u8) | down(u8) | next | listen | resize(u8, u8)

test "any steps leave a page that fits" (steps: List<Step>) {
  var transcript = Transcript.new()
  for step in steps {
    match step {
      :say(text) => transcript.add(text)
      :answer(lines) => transcript.show_answer(lines)
      :up(count) => transcript.move_up(count)
      :down(count) => transcript.move_down(count)
      :next => transcript.next_page()
      :listen => transcript.listen()
      :resize(width, height) => transcript.resize(width, Int(height) + 1)
    }

    transcript.advance(may_turn_page: true)
    expect transcript.page().size <= transcript.height
  }
}
