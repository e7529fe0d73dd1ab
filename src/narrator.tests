import ./scale { highest, lowest }
import ./signals { Stroke, add_reading, noisy, series_of, through, wave }

// Returns all that's said as the values arrive one at a time.
fn heard(values: [F64]) -> List<Text> {
  var column = Series.new("cpu"), narrator = Narrator.new(), said = List<Text>()
  for value in values {
    add_reading(edit column, value)
    narrator.update(column)
    for sentence in narrator.tell_news(column) { said.push(sentence.text) }
  }

  said
}

test "a hill is told once, a part at a time" {
  hill = through([(0, 10.0), (60, 10.0), (120, 70.0), (200, 70.0), (260, 10.0), (400, 10.0)])
  said = heard(hill)
  expect said.size == 5
  expect said[0] == "cpu has been steady at 10 since 10:00."
  expect said[1].starts_with("cpu has been climbing since 10:10, from 10 to ")
  expect said[2] == "cpu climbed for 10 minutes, from 10 to 70, and is now leveling off at 70."
  expect said[3].starts_with("cpu has been falling since 10:33:20, from 70 to ")
  expect said[4] == "cpu fell for 10 minutes, from 70 to 10, and is now leveling off at 10."
}

test "a jump is told at once, and corrected if it was only a spike" {
  expect heard(List.filled(30, 10.0) + [80.0] + List.filled(100, 11.0)) == [
    "cpu has been steady at 10 since 10:00.",
    "cpu stepped up from 10 to 80 at 10:05.",
    "Correction for cpu: the step up that I reported at 10:05 was only a lone spike to 80. It came back to 11.",
  ]
}

test "rises and falls that turn out to be a cycle are corrected, and then it's quiet" {
  said = heard(List.filled_by(1000, at => F64(at % 24)))
  expect said.last_items(2) == [
    "Correction for cpu: the rises and steps down that I reported from 10:00 were really part of a regular swing.",
    "cpu has been swinging between 0 and 23 since 10:00, about 4 minutes to a swing.",
  ]
}

test "the end of a cycle is told" {
  said = heard(noisy(wave(300, 20.0, 50.0, 20.0) + List.filled(60, 50.0), 0.0, 0))
  expect said[said.size - 1].starts_with("cpu left its usual swing, and has been steady")
}

test "a plateau that was really a slow rise is corrected" {
  said = heard(noisy(through([(0, 50.0), (1000, 56.0)]), 1.0, 0))
  expect said.size == 3
  expect said[1]
    == "Correction for cpu: the steady stretch that I reported from 10:00 was really part of a rise."
  expect said[2].starts_with("cpu has been climbing since 10:00")
}

test "noise adds no sentences to a hill" {
  hill = through([(0, 10.0), (60, 10.0), (120, 70.0), (200, 70.0), (240, 20.0), (320, 20.0)])
  said = heard(noisy(hill, each(0.2, 1.0, 5.0), each(0..10)))
  expect said.size == 5 and not said.any(sentence => sentence.starts_with("Correction"))
}

test "a random walk is followed, without chatter" {
  var count = 0
  for seed in 0..10 {
    var walk = noisy(List.filled(600, 0.0), 1.0, seed)
    for at in 1..walk.size { walk[at] += walk[at - 1] }
    count += heard(noisy(walk, 0.0, seed)).size
  }

  // That's a sentence for every 20 to 60 readings.
  expect 100 <= count <= 300
}

test "regular spikes are told until they're a pattern, and again when they stop" {
  said = heard(List.filled_by(900, at => if at % 30 == 0 and 0 < at <= 600 { 80.0 } else { 10.0 }))
  expect said[3..] == [
    "cpu had a lone spike to 80 at 10:10, and came back to 10.",
    "cpu had a lone spike to 80 at 10:15, and came back to 10.",
    "Correction for cpu: the lone spikes that I reported from 10:05 were really part of a run of regular spikes.",
    "cpu has been spiking regularly since 10:05, about 5 minutes apart, peaking at 80.",
    "cpu stopped spiking. The last spike was 80 at 11:40.",
  ]
}

test "regular spikes that grow become the pattern, and aren't lone ones for ever" {
  said = heard(List.filled_by(400, at => {
    if at % 20 != 19 { 10.0 } else if at < 200 { 80.0 } else { 300.0 }
  }))

  expect said.last_items(2) == [
    "Correction for cpu: the lone spikes that I reported from 10:36:30 were really part of a run of regular spikes.",
    "cpu has been spiking regularly since 10:36:30, about 3 minutes apart, peaking at 300.",
  ]
}

// Returns a plateau at 1000 with `count` spikes, which are `beat` apart.
fn spiking(count: Size, beat: Size, height: Int) -> List<F64> {
  List.filled_by(count * beat, at => F64(1000 + if at % beat == beat - 2 { height } else { 0 }))
}

test "spikes that change their size or beat are soon one pattern again, with its own peaks" {
  set_time_limit(120s)
  (beat, height) = (each(8, 12, 16, 20, 24, 28, 32, 48), each(30, 60, 100, 190, 210, 900))
  values = spiking(6, 24, 100) + spiking(12, beat, height)
  expect heard(values) == heard(values[..values.size - 4 * beat])

  column = series_of(values)
  var narrator = Narrator.new()
  narrator.update(column)
  runs = narrator.answer(column, :status).filter(each => each.text.contains("has been spiking"))
  expect runs is [only] and only.text.contains(" {1000 + height}")
}

test "regular dips are told as dips" {
  said = heard(List.filled_by(300, at => if at % 30 == 0 and 0 < at <= 150 { 0.0 } else { 100.0 }))
  expect said.last_items(3) == [
    "Correction for cpu: the lone dips that I reported from 10:05 were really part of a run of regular dips.",
    "cpu has been dipping regularly since 10:05, about 5 minutes apart, bottoming out at 0.",
    "cpu stopped dipping. The last dip was 0 at 10:25.",
  ]
}

test "a lone dip among regular spikes isn't one of their peaks" {
  var values = List.filled_by(200, at => if at % 30 == 20 { 80.0 } else { 10.0 })
  values[155] = -40.0
  column = series_of(values)
  var narrator = Narrator.new()
  narrator.update(column)
  expect narrator.answer(column, :status).any(each => each.text.ends_with("apart, peaking at 80."))
}

test "a step is still told soon after a spike" {
  said = heard(List.filled(30, 10.0) + [80.0] + List.filled(30, 10.0) + List.filled(3, 80.0))
  expect said.last() == "cpu stepped up from 10 to 80 at 10:10:10."
}

test "what isn't steady and has no other shape is said to have no clear trend" {
  // It swings at two paces that don't line up, and then it settles.
  (fast, slow) = (wave(70, 5.0, 50.0, 20.0), wave(70, 11.3, 0.0, 20.0))
  values = List.filled_by(70, at => fast[at] + slow[at]) + List.filled(100, 50.0)
  expect heard(noisy(values, 0.0, 0)) == [
    "cpu has had no clear trend since 10:00, between 11.82 and 88.01.",
    "cpu has been steady at 50 since 10:11:40.",
  ]
}

test "a flat line after a few wild readings isn't left with no clear trend" {
  wild = [101, 102, 101, 127, 103, 104, 102, 103, 100, 102, 102, 100, 102, -96, -4, 178, 96]
  said = heard(wild.map(value => F64(value)) + List.filled(100, 100.0))
  expect said.last() == "cpu has been steady at 100 since 10:02:50."
}

test "however few wild readings come before a flat line, it's soon called steady" {
  set_time_limit(120s)
  (count, seed) = (each(1..=12), each(0..20))
  values = noisy(List.filled(20, 100.0), 1.0, seed)
    + noisy(List.filled(count, 100.0), 60.0, seed)
    + List.filled(90, 100.0)
  var column = Series.new("cpu"), narrator = Narrator.new()
  for value in values {
    add_reading(edit column, value)
    narrator.update(column)
  }

  expect narrator.tale.events.last()?.kind == :level
}

// Returns the whole story, once the values have arrived one at a time.
fn whole_story(values: [F64]) -> List<Text> {
  var column = Series.new("cpu"), narrator = Narrator.new()
  for value in values {
    add_reading(edit column, value)
    narrator.update(column)
  }

  narrator.answer(column, :whole_story).map(each => copy each.text)
}

test "flat readings before a swing were steady" {
  swing = [9, 3, 5, 6, 7, 8, 2, 5, 6, 0, 1, 9, 5].map(value => F64(1000 - value))
  values = List.filled(7, 1000.0) + swing + swing[1..] + swing[1..10] + [993.0, 992.0]
  expect whole_story(values).filter(text => text.contains("no clear trend")) == []
}

test "two flat readings between a swing and a climb aren't a swing" {
  swing = [8, 9, 3, 9, 11, 2, 16, 14]
  var tenths = List<Int>()
  for part in [[9, 11, 16, 14][..], swing[..], swing[..], swing[..], [8, 16, 14][..], swing[..]] {
    tenths.extend(part)
  }

  tenths.extend([8, 9, 3])
  for level in [0, 8, 16, 23, 31, 39] { tenths.grow_by(4, level) }
  tenths.extend([54, 78, 78, 78])
  values = tenths.map(value => F64(10_000 + value) / 10.0)
  expect whole_story(values).filter(text => text.contains("swung at")) == []
}

test "a lone spike doesn't come back to something higher" {
  values = [52, 50, 50, 52, 55, 1818, 919, 630, 11385, 2337].map(value => F64(value))
  expect whole_story(values)
      .filter(text => text.contains("spike to 1818") and text.contains("2337"))
    == []
}

test "a slow fall in whole numbers isn't one steady stretch after another" {
  values = through([(0, 10.0), (200, 30.0), (260, 30.0), (460, 10.0)]).map(value => value.round())
  said = heard(values)
  expect said[said.size - 1].starts_with("cpu has been falling")
  expect not said.any(sentence => sentence.contains("steady between"))
}

test "a fast swing ends a plateau at once" {
  values = noisy(List.filled(60, 50.0) + wave(20, F64(each(7, 9, 11)), 50.0, 10.0), 0.5, each(0..3))
  var column = series_of(values[..60]), narrator = Narrator.new()
  for value in values[60..] {
    add_reading(edit column, value)
    narrator.update(column)
    expect narrator.tale.events.all(each => each.kind is not :level or each.last <= 63)
  }
}

// The rest of this file draws whole sessions, and checks each sentence against the readings.

type Key = status | detail | whole_story | catch_up

// She may be `away` for a stroke, and then nothing is told until it's over.
data Turn { stroke: Stroke, is_away: Bool = false, key: Key? = none }
type Turns = List<Turn> where it.size <= 14

type Session { column: Series, teller: Narrator, values: List<F64> = [] }

fn Session.new() -> Session {
  Session { column: Series.new("cpu"), teller: Narrator.new() }
}

fn Session.add(edit self, value: F64) {
  add_reading(edit @column, value)
  @values.push(value)
  @teller.update(@column)
}

fn Session.press(edit self, key: Key) -> List<Sentence> {
  match key {
    :status => @teller.answer(@column, :status)
    :detail => @teller.answer(@column, :detail(none))
    :whole_story => @teller.answer(@column, :whole_story)
    :catch_up => @teller.catch_up(@column)
  }
}

// Plays the turns, and calls `check` with all that's said at once, and any key that it answers.
fn play(turns: [Turn], deviation: u8, check: fn(Session, [Sentence], Key?)) {
  var session = Session.new(), height = 0.0
  for seed, turn in turns {
    for value in noisy(turn.stroke.values(edit height), F64(deviation % 3), seed) {
      session.add(value)
      if turn.is_away { continue }
      said = session.teller.tell_news(session.column)
      check(session, said, none)
    }

    key = turn.key else continue
    said = session.press(key)
    check(session, said, key)
  }
}

const punctuation = ascii_set(",.")

// Returns the number that comes straight after these words.
fn number_after(text: Str, words: Str) -> F64? {
  rest = try text.cut_text(words).1
  (try rest.words().first()).trim_chars(punctuation).to_float()
}

// Returns A and B, if the text has them as in "from A to B" or "between A and B".
fn pair_in(text: Str, before: Str, between: Str) -> (F64, F64)? {
  first = try number_after(text, " {before} ")
  (first, try number_after(text, " {before} {first} {between} "))
}

// Returns the values of a trend, but for those that were taken for spikes.
fn Session.values_in(self, trend: Event) -> List<F64> {
  spikes = @teller.tale.readings().spikes[..]
  var values = List<F64>()
  for at in trend.first..=trend.last {
    if not spikes.any(spike => spike.reading == at or spike.other == at) {
      values.push(@values[at])
    }
  }

  values
}

// Returns the peaks of a run of spikes, but for those that are told as lone ones.
fn Session.peaks_in(self, run: Event) -> List<F64> {
  lone = @teller.tale.events.filter(each => each.kind is :spike | :dip).map(each => each.first)
  @teller.tale.readings().spikes
    .filter(spike => run.first <= spike.reading <= run.last and not lone.has(spike.reading))
    .map(spike => @values[spike.reading])
}

fn Session.check_move(self, text: Str, slope: Event) {
  (from, to) = pair_in(text, "from", "to") else return
  values = @values_in(slope)
  sign = if slope.kind is :rise | :faster_rise | :stairs_up { 1.0 } else { -1.0 }
  expect values.find(from) is some(at) and values[at + 1..].has(to)
  expect every last in 0..values.size {
    values[..last].all(first => sign * (values[last] - first) <= sign * (to - from))
  }
}

fn Session.check_quotes(self, sentence: Sentence) {
  text = sentence.text
  if text.contains(" readings, from ") {
    expect number_after(text, "lowest is ") is none
      or (number_after(text, "lowest is "), number_after(text, "highest is "))
        == (lowest(@values), highest(@values))
    return
  }

  about = sentence.about else return
  if text.starts_with("Correction") or not (about.kind.is_trend or about.kind.is_run()) { return }

  own = if about.kind.is_run() { @peaks_in(about) } else { @values_in(about) }
  band = (lowest(own), highest(own))

  // Only what's steady stands still, and a swing takes time.
  if about.kind.is_trend and about.kind is not :level { expect band.0 < band.1 }
  if about.kind.is_cycle() { expect F64(about.count()) >= about.period / 2.0 }
  if pair_in(text, "between", "and") is some(quoted) { expect quoted == band }
  for words in [
    "steady at ", "leveling off at ", "peaking at ", "bottoming out at ", "Every one is ",
  ] {
    if number_after(text, words) is some(only) { expect (only, only) == band }
  }

  if number_after(text, "lowest is ") is some(low) {
    expect (low, number_after(text, "highest is ")) == (band.0, band.1)
  }

  // A plateau's sentence may quote the slope before it.
  slope = if about.kind is :level { @teller.tale.event_before(about) else about } else { about }
  @check_move(text, slope)
}

test "every high, low and move that's quoted is its own stretch's" (turns: Turns, deviation: u8) {
  set_time_limit(120s)
  play(turns, deviation, (session, said, _) => {
    for sentence in said { session.check_quotes(sentence) }
  })
}

test "whatever pattern follows a few flat readings, they're told as what they were" {
  set_time_limit(120s)
  (count, seed) = (each(5..10), each(0..40))
  beat = noisy(List.filled(8 + seed % 7, 995.0), 3.0, seed)
  var session = Session.new()
  for value in List.filled(count, 1000.0) + List.filled_by(50, at => beat[at % beat.size]) {
    session.add(value)
  }

  for sentence in session.press(:whole_story) { session.check_quotes(sentence) }
}

fn Session.check_spikes(self) {
  (values, sieve) = (@values[..], @teller.tale.readings())
  expect sieve.spikes.map(spike => spike.reading).is_sorted()
  for spike in sieve.spikes {
    before = sieve.kept.last_where(at => at < spike.reading) else panic("a spike isn't first")
    after = sieve.kept.first_where(at => at > spike.reading) else panic("a spike comes back")
    peak = values[spike.reading]
    expect peak > max(values[before], values[after]) or peak < min(values[before], values[after])
    expect @teller.tale.events.any(
      told => told.kind is :spike | :dip | :spike_run | :dip_run and told.covers(spike.reading)
    )
  }
}

test "what a high or a low leaves out is a spike, and is told as one" (
  turns: Turns,
  deviation: u8,
) {
  set_time_limit(120s)
  play(turns, deviation, (session, said, _) => {
    if not said.is_empty() { session.check_spikes() }
  })
}

test "so is what's left out of a burst whose sizes have a long tail" {
  set_time_limit(120s)
  var session = Session.new()
  burst = noisy(List.filled(40, 0.0), 2.0, each(0..300)).map(size => (1000.0 * size.exp()).round())
  for value in noisy(List.filled(40, 50.0), 1.0, 0) + burst {
    session.add(value)
    session.check_spikes()
  }
}

// Returns whether a reading is above the nearest one before it that isn't in a spike.
fn Session.stands_up(self, reading: Size) -> Bool {
  before =
    @teller.tale.readings().kept.last_where(at => at < reading) else panic("a spike isn't first")
  @values[reading] > @values[before]
}

test "what's called a spike or a peak goes up, and what's called a dip goes down" (
  turns: Turns,
  deviation: u8,
) {
  set_time_limit(120s)
  play(turns, deviation, (session, said, _) => {
    for sentence in said.filter(each => each.corrects.is_empty()) {
      about = sentence.about else continue
      if about.kind.is_trend { continue }
      if sentence.text.contains(" spik") or sentence.text.contains(" peak") {
        expect session.stands_up(about.first)
      }

      if sentence.text.contains(" dip") { expect not session.stands_up(about.first) }
    }
  })
}

// Returns whether two events are of one kind, and have some readings in common.
fn is_alike(one: Event, other: Event) -> Bool {
  one.kind == other.kind and one.first <= other.last and other.first <= one.last
}

// README.md lets each end move by eight readings.
fn holds_up(heard: Event, story: [Event]) -> Bool {
  story.any(
    now => is_alike(heard, now) and now.first <= heard.first + 8 and now.last >= heard.last - 8
  )
}

// Returns the events that a sentence tells her of, going by its words.
fn Session.told_by(self, sentence: Sentence, beliefs: [Event]) -> List<Event> {
  about = sentence.about else return []
  text = sentence.text
  if text.contains(" readings, from ") or text.contains(" has one reading") { return [] }

  // A correction may only name what accounts for it, which is no use unless she knows of that.
  if text.starts_with("Correction") and text.contains(" really part of ") {
    return if beliefs.any(heard => is_alike(heard, about)) { [about] } else { [] }
  }

  slope = if text.contains("leveling off") { @teller.tale.event_before(about) } else { none }
  if slope is some(before) { [before, about] } else { [about] }
}

fn takes_back(sentence: Sentence, heard: Event) -> Bool {
  sentence.corrects.any(was => is_alike(was, heard))
    and sentence.text.starts_with("Correction for cpu: the ")
    and [heard.kind.noun, heard.kind.plural].any(
      noun => sentence.text.cut_text(" that I reported ").0.contains(noun)
    )
}

// Updates what she believes, once she has heard these sentences.
fn Session.hear(self, said: [Sentence], edit beliefs: List<Event>) {
  for sentence in said {
    told = @told_by(sentence, beliefs)

    // A correction may overlap a neighbor that still stands.
    beliefs.retain(heard => not sentence.corrects.has(heard))
    beliefs.retain(heard => not takes_back(sentence, heard) or holds_up(heard, @teller.tale.events))
    for now in told {
      beliefs.retain(heard => not (holds_up(heard, [now]) and now.covers(heard.middle())))
      beliefs.push(now)
    }
  }
}

fn check_news(turns: [Turn], deviation: u8) {
  var beliefs = List<Event>()
  play(turns, deviation, (session, said, key) => {
    story = session.teller.tale.events[..]
    if key is none {
      for sentence in said.filter(each => each.corrects.is_empty()) {
        now = sentence.about else continue

        // If a correction takes back a whole stretch, any part that stands has to be told again.
        if said.any(each => takes_back(each, now)) { continue }
        expect beliefs.filter(
          heard => heard.kind == now.kind and now.first <= heard.first and heard.last <= now.last
        ) == []
      }
    }

    session.hear(said, edit beliefs)
    expect beliefs.filter(heard => not holds_up(heard, story)) == []
  })
}

test "all that's overturned gets a correction, and nothing is told twice" (
  turns: Turns,
  deviation: u8,
) {
  set_time_limit(120s)
  check_news(turns, deviation)
}

test "a climb that was told again as it leveled off is corrected if it ended sooner" {
  strokes = [Stroke.step(0), :step(3), :stairs(1, 3), :stairs(1, 3), :stairs(1, 3), :stairs(7, 15)]
  check_news(strokes.map(stroke => Turn { stroke }), deviation: 1)
}

test "a plateau is corrected by what she heard of it, however long ago" {
  turns = [
    Turn { stroke: :stairs(1, 6) },
    Turn { stroke: :hold(1) },
    Turn { stroke: :spike(0) },
    Turn { stroke: :slope(1, 0) },
    Turn { stroke: :slope(13, 10) },
    Turn { stroke: :spike(6), key: :status },
    Turn { stroke: :stairs(4, 18) },
  ]

  check_news(turns, deviation: 1)
}

test "two plateaus or rises that were joined are both corrected" {
  plateaus = [Stroke.stairs(1, -21), :swing(1, 1), :stairs(1, 1), :stairs(77, 2)]
  rises = [Stroke.swing(5, 33), :swing(11, 46)]
  strokes = if each(true, false) { plateaus[..] } else { rises[..] }
  check_news(strokes.map(stroke => Turn { stroke }), deviation: 0)
}

fn check_catching_up(turns: [Turn], deviation: u8) {
  // She hears nothing but the answers to c.
  var beliefs = List<Event>()
  catching_up = turns.map(turn => Turn {
    ..turn,
    key: if turn.key is some(:detail) { :catch_up } else { turn.key },
  })

  play(
    catching_up + [Turn { stroke: :step(0), is_away: true, key: :catch_up }],
    deviation,
    (session, said, key) => {
      if key is not some(:catch_up) { return }
      story = session.teller.tale.events[..]
      session.hear(said, edit beliefs)
      expect beliefs.filter(heard => not holds_up(heard, story)) == []
      expect story.filter(now => not beliefs.any(heard => is_alike(heard, now))) == []
      if said.size > 1 {
        expect not said.any(each => each.text.contains("story is the same"))
      }
    },
  )
}

test "whatever she missed, c leaves nothing out" (turns: Turns, deviation: u8) {
  set_time_limit(120s)
  check_catching_up(turns, deviation)
}

test "c corrects what she last heard from it, though she missed a later version" {
  fall = [
    Turn { stroke: :swing(16, 2) },
    Turn { stroke: :slope(18, -30) },
    Turn { stroke: :slope(26, 5), key: :catch_up },
    Turn { stroke: :swing(29, 25), key: :catch_up },
    Turn { stroke: :slope(1, 19) },
  ]

  plateau = [
    Turn { stroke: :stairs(56, -1), key: :catch_up },
    Turn { stroke: :hold(49), key: :catch_up },
    Turn { stroke: :stairs(54, -1) },
  ]

  check_catching_up(if each(true, false) { fall[..] } else { plateau[..] }, deviation: 2)
}
