// Whole sessions with generated data and keys, which check the rules in NOTES.md.
import time
import zone
import ./signals { Length, Strokes, draw, noisy, rows_of, wave }

// A `swing` may be faster than a stroke's, or far slower.
type Action = draw(Strokes) | swing(Length, Length) | press(Command) | resize(Length, Length)

type Session { app: App, values: List<F64> = [], height: F64 = 0.0, now: Duration = 0s }

fn Session.new() -> Session {
  var app = App.new("log", sheet.Choices { local_zone: zone.Zone.new_utc() })
  app.receive(Growth { lines: copy "time,cpu\n".bytes }, 0s)
  Session { app }
}

// Returns the values that an action adds.
fn Session.values_for(edit self, action: Action) -> List<F64> {
  match action {
    :draw(strokes) => draw(strokes, edit @height)
    :swing(count, period) => wave(3 * count, F64(period + 2), @height, 30.0)
    :press(_) | :resize(_, _) => []
  }
}

// Adds the values to the file, and lets a few seconds pass.
fn Session.feed(edit self, values: [F64]) {
  (page, place) = (copy @app.transcript.page(), @app.transcript.place())
  @now += 5s
  @app.receive(Growth { lines: copy rows_of(values, first: @values.size).bytes }, @now)
  @values.extend(values)
  _ = @app.tick(@now)

  // Text never changes beneath the cursor.
  if place is not none {
    expect @app.transcript.page() == page and @app.transcript.place() == place
  }
}

// Checks that each value and time in a sentence is a reading's. Every value has decimal places
// here, so other numbers can be told from them.
fn Session.check_quotes(self, sentence: Str) {
  words = sentence.words().map(word => copy word.trim_chars(ascii_set(",.:")))
  for at, word in words {
    if word.has('.') and word.to_float() is some(value) {
      expect @values.has(value)
      if words.get(at + 1) == "at" and reading_at(words[at + 2]) is some(position) {
        expect @values[position] == value
      }
    }

    if reading_at(word) is some(position) { expect position < @values.size }
  }
}

// Returns the position of the reading with a time such as 10:03:20, or none if it's another word.
fn reading_at(word: Str) -> Size? {
  seconds = (try time.TimeOfDay.parse(word)).ms_since_midnight() / 1000 - 10 * 3600
  expect seconds >= 0 and seconds % 10 == 0
  seconds / 10
}

type Actions = List<Action> where it.size <= 25

test "whatever the data and the keys, the rules hold" (
  actions: Actions,
  deviation: u8,
  is_live: Bool,
) {
  set_time_limit(120s)
  var session = Session.new(), checked = 0
  for seed, action in actions {
    if action is :press(command) { session.app.obey(command, session.now) }
    if action is :resize(width, height) { session.app.resize(width, height) }
    values =
      noisy(session.values_for(action), F64(deviation % 4), seed).map(value => value + 0.001953125)
    for batch in values.chunks(if is_live { 1 } else { 50 }) { session.feed(batch) }

    entries = session.app.transcript.entries[..]
    for sentence in entries[checked..] { session.check_quotes(sentence) }
    checked = entries.size
  }

  // Once she's up to date, nothing is said again.
  session.app.obey(:listen, session.now)
  _ = session.app.news.tell_news()
  expect not session.app.news.has_news() and session.app.news.tell_news().is_empty()
}

type Interruption = jump | press(Command)

test "while she reads, a bell has rung since she last had all the news, if there's more" (
  steps: List<Interruption>,
) {
  var session = Session.new(), bells = 0
  session.feed(List.filled(30, 10.0))
  for step in steps.first_items(25) {
    edit app = session.app
    if step is :press(command) {
      app.obey(command, session.now)
    } else {
      session.height = 500.0 - session.height
      rows = rows_of(List.filled(20, session.height), first: session.values.size)
      session.values.grow_by(20, session.height)
      app.receive(Growth { lines: rows.into_bytes() }, session.now)
    }

    if app.tick(session.now) { bells += 1 }
    if app.transcript.is_listening() or (app.waiting.is_empty() and not app.news.has_news()) {
      bells = 0
    } else {
      expect bells == 1
    }
  }
}
