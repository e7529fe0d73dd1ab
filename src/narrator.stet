// Tells one column's story, and remembers what it has told.
import ./event { Event, Identity }
import ./series { Series }
import ./story { Story }
import ./wording { Wording }

const readings_at_once = 10

pub type Question = status | detail(Event?) | whole_story

// A correction takes back the events in `corrects`, and is `about` what accounts for them. A
// plateau's sentence may describe the slope before it too, which is its `lead_in`.
pub data Sentence {
  text: Text,
  about: Event? = none,
  lead_in: Event? = none,
  corrects: List<Event> = [],
}

// The story when she last caught up, and how many readings there were.
type Mark { events: List<Event> = [], reading_count: Size = 0 }

// Every method has to be given the same series, after `update` has seen all of it.
pub type Narrator { tale: Story, told: List<Event> = [], mark: Mark = Mark {} }

pub fn Narrator.new() -> Narrator { Narrator { tale: Story.new() } }

pub fn Narrator.update(edit self, column: Series) { @tale.update(column) }

fn Narrator.words(self, column: Series) -> Wording { Wording { column, tale: @tale } }

pub fn Narrator.has_news(self) -> Bool {
  not event.news(@told, @tale.events).is_empty()
    or not event.overturned(@told, @tale.events).is_empty()
}

// Returns the corrections and the news, which then count as told. It's empty if the story is the
// same. Of a burst of news, only the last `most` events are told.
pub fn Narrator.tell_news(edit self, column: Series, most: Size = 3) -> List<Sentence> {
  story = @tale.events[..]
  wrong = event.overturned(@told, story).map(at => @told[at])
  fresh = event.news(@told, story).map(at => story[at])
  if wrong.is_empty() and fresh.is_empty() { return [] }

  sentences = @compose(column, wrong, fresh, most)
  @told = remember(story, @told, sentences)
  sentences
}

// Returns a first impression of the readings so far.
pub fn Narrator.introduce(edit self, column: Series, most: Size) -> List<Sentence> {
  [Sentence { text: @words(column).overview() }] + @tell_news(column, most)
}

// Takes it that she has heard all that's been told, so that the next catch-up starts from here.
pub fn Narrator.mark_as_heard(edit self, column: Series) {
  @mark = Mark { events: @told, reading_count: column.readings.size }
}

// Returns all that has changed since the last call. She may or may not have heard what was said in
// between, so this has to be right either way.
pub fn Narrator.catch_up(edit self, column: Series) -> List<Sentence> {
  story = @tale.events[..]
  wrong = event.overturned(@mark.events, story).map(at => @mark.events[at])
    + event.overturned(@told, story).map(at => @told[at])
  var positions = (event.news(@mark.events, story) + event.news(@told, story)).sorted()
  positions.dedup()
  changes = @compose(column, wrong, positions.map(at => story[at]), most: story.size)

  progress = @words(column).progress_since(@mark.reading_count)
  is_same = changes.is_empty() and @mark.reading_count < column.readings.size
  closing = Sentence { text: if is_same { "{progress} Its story is the same." } else { progress } }
  @told = remember(story, @told, changes)
  @mark = Mark {
    events: remember(story, @mark.events, changes),
    reading_count: column.readings.size,
  }

  changes + [closing]
}

// Any news comes first, since an answer mustn't contradict what she was told without saying so.
pub fn Narrator.answer(edit self, column: Series, question: Question) -> List<Sentence> {
  news = @tell_news(column)
  words = @words(column)
  reply = match question {
    :status => @status(words)
    :detail(about) => @detail(words, about)
    :whole_story =>
      [Sentence { text: words.overview() }] + narrate(words, @tale.events) + @doubt(words)
  }

  @told = remember(@tale.events, @told, reply)
  news.filter(each => not reply.has(each)) + reply
}

// Leaves out a slope that the last event's sentence describes anyway.
fn without_lead_in(words: Wording, events: [Event]) -> List<Event> {
  slope = if events.last() is some(latest) { words.slope_leading_to(latest) } else { none }
  events.filter(each => each != slope)
}

fn narrate(words: Wording, events: [Event]) -> List<Sentence> {
  in_order = without_lead_in(words, events).sorted_by(each => each.first)
  in_order.map(each => Sentence {
    text: words.sentence(each),
    about: each,
    lead_in: words.slope_leading_to(each),
  })
}

fn correct(words: Wording, told: [Event], account: Event?) -> Sentence {
  Sentence { text: words.correction(told, account), about: account, corrects: copy told }
}

// Admits it, if no trend runs up to the latest reading.
fn Narrator.doubt(self, words: Wording) -> List<Sentence> {
  if @tale.events.last() is some(latest) and latest.kind.is_trend and @tale.is_ongoing(latest) {
    return []
  }

  [Sentence { text: words.no_trend() }]
}

fn Narrator.status(self, words: Wording) -> List<Sentence> {
  latest = Sentence { text: words.latest_reading() }
  last = @tale.events.last()
  current = @tale.events.filter(each => each == last or @tale.is_ongoing(each))
  narrate(words, current) + @doubt(words) + [latest]
}

// Describes an event that was told earlier, as it now stands, or else the latest event.
fn Narrator.detail(self, words: Wording, about: Event?) -> List<Sentence> {
  account = if about is some(told) {
    @tale.account_of(told)
  } else {
    @tale.events.last().map(each => each)
  }

  var sentences = List<Sentence>()
  if about is some(told) and not (account is some(now) and now.bears_out(told)) {
    sentences.push(correct(words, [told], account))
  }

  if account is some(now) {
    for text in words.details(now) { sentences.push(Sentence { text, about: now }) }
  }

  sentences + [Sentence { text: words.overview(), about: account }]
}

// Lists the readings before `end`, and returns the position of the first of them too.
pub fn Narrator.readings_before(self, column: Series, end: Size) -> (List<Text>, Size) {
  if end == 0 { return (["{column.name} has no earlier readings."], 0) }
  from = max(end - readings_at_once, 0)
  (@words(column).exact_readings(from, end), from)
}

// Returns where a list of readings should end, to show an event as it now stands.
pub fn Narrator.end_of_readings(self, column: Series, about: Event?) -> Size {
  told = about else return column.readings.size
  if not told.kind.is_trend {
    return min(told.last + readings_at_once / 2, column.readings.size)
  }

  if @tale.account_of(told) is some(now) and now.continues(told) {
    now.last + 1
  } else {
    told.last + 1
  }
}

// Returns what she knows once she's up to date with the story. An event that wasn't just spoken of
// is remembered as it was told before, so that a correction is measured against what she heard.
fn remember(story: [Event], before: [Event], spoken: [Sentence]) -> List<Event> {
  var fresh = Set<Identity>()
  for sentence in spoken {
    if sentence.about is some(now) { fresh.add(now.identity()) }
    if sentence.lead_in is some(slope) { fresh.add(slope.identity()) }
  }

  var told = List<Event>()
  for at, now in story {
    told.push(if fresh.has(now.identity()) { now } else { as_told(now, before, at) })
  }

  // An event may have been told in parts. The others go last, so the rest lines up with the story.
  for at, was in before {
    if told.get(at)?.identity() == was.identity() { continue }
    now = event.bearer(story, was, at) else continue
    if not fresh.has(now.identity()) { told.push_unique(was) }
  }

  told
}

// Returns what was told of an event, or else the event itself. It's most likely at `usual_place`.
fn as_told(now: Event, told: [Event], usual_place: Size) -> Event {
  if told.get(usual_place) is some(was) and now.bears_out(was) { return was }
  told.last_where(was => now.bears_out(was)) else now
}

// An event may have been told more than once, as it grew. That takes only one correction.
fn without_repeats(told: [Event]) -> List<Event> {
  var distinct = List<Event>()
  for was in told {
    if not distinct.any(each => was.continues(each) or each.continues(was)) { distinct.push(was) }
  }

  distinct
}

// Corrections come first, and none is left out. Then come the last `most` of the fresh events.
fn Narrator.compose(
  self,
  column: Series,
  wrong: [Event],
  fresh: [Event],
  most: Size,
) -> List<Sentence> {
  words = @words(column)
  var sentences = List<Sentence>(), covered = List<Event>()
  in_order = without_repeats(wrong).sorted_by(was => was.last)
  for group in in_order.chunks_by(was => @tale.account_of(was)) {
    account = @tale.account_of(group[0])
    sentences.push(correct(words, group, account))
    if account is some(now) and now.kind is :spike | :dip { covered.push(now) }
  }

  untold = without_lead_in(words, fresh).filter(each => not covered.has(each))
  if untold.size > most {
    left_out = (untold.size - most).with_noun("earlier change", "earlier changes")
    sentences.push(Sentence { text: "{column.name} has {left_out}. Press w for its whole story." })
  }

  sentences + narrate(words, untold.last_items(most))
}
