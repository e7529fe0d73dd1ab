// Tells one column's story, and remembers what it has told.
import ./event { Event, Identity, is_known, is_within, overlaps, still_holds }
import ./series { Series }
import ./story { Story }
import ./wording { Wording }

const readings_at_once = 10

pub type Question = status | detail(Event?) | whole_story

// A correction takes back the events in `corrects`, and is `about` what accounts for them. A
// plateau's sentence may describe the slope before it too, which is its `lead_in`.
pub data Sentence {
  text: Text,
  about: Event? = none,
  lead_in: Event? = none,
  corrects: List<Event> = [],
}

spec fn is_same(one: Event?, other: Event) -> Bool {
  one is some(given) and given.identity() == other.identity()
}

spec fn Sentence.names(self, now: Event) -> Bool { is_same(@about, now) or is_same(@lead_in, now) }

// A correction only names what accounts for it, unless that's a spike.
spec fn tells(said: [Sentence], now: Event) -> Bool {
  any each in said {
    each.names(now) and (each.corrects.is_empty() or now.kind is :spike | :dip)
  }
}

spec fn takes_back(said: [Sentence], was: Event) -> Bool {
  any each in said {
    any wrong in each.corrects { overlaps(wrong, was) }
  }
}

// Returns whether someone who had heard `before` is left believing nothing that's false.
spec fn corrects_all(said: [Sentence], before: [Event], story: [Event]) -> Bool {
  every was in before { still_holds(was, story) or takes_back(said, was) }
}

// Returns whether someone who had heard `before` is left knowing of all the story.
spec fn tells_all(said: [Sentence], before: [Event], story: [Event]) -> Bool {
  every now in story { is_known(now, before) or tells(said, now) }
}

spec fn is_up_to_date(told: [Event], story: [Event]) -> Bool {
  told.size >= story.size
    and (every at in 0..story.size { story[at].bears_out(told[at]) })
    and every was in told {
      any now in story { now.bears_out(was) }
    }
}

// The story when she last caught up, and how many readings there were.
type Mark { events: List<Event> = [], reading_count: Size = 0 }

// Every method has to be given the same series, after `update` has seen all of it.
pub type Narrator { tale: Story, told: List<Event> = [], mark: Mark = Mark {} }
  // New readings never count as told, and no other key than c counts as catching up.
  claim every method except [tell_news, introduce, introduce_quietly, answer, catch_up] {
    identical(@told, old @told)
  }
  claim every method except [catch_up, mark_as_heard] { identical(@mark, old @mark) }

pub fn Narrator.new() -> Narrator { Narrator { tale: Story.new() } }

pub fn Narrator.update(edit self, column: Series, has_more: Bool = false) {
  @tale.update(column, has_more)
}

fn Narrator.words(self, column: Series) -> Wording { Wording { column, tale: @tale } }

pub fn Narrator.has_news(self) -> Bool {
  claim if is_up_to_date(@told, @tale.events) { not result }
  claim result or (corrects_all([], @told, @tale.events) and tells_all([], @told, @tale.events))

  not event.news(@told, @tale.events).is_empty()
    or not event.overturned(@told, @tale.events).is_empty()
}

// Returns the corrections and the news, which then count as told. It's empty if the story is the
// same. Of a burst of news, only the last `most` events are told.
pub fn Narrator.tell_news(edit self, column: Series, most: Size = 3) -> List<Sentence> {
  claim corrects_all(result, old @told, @tale.events)
  claim if event.news(old @told, @tale.events).size <= most {
    tells_all(result, old @told, @tale.events)
  }

  // A trend that has only gone on isn't announced, and nothing is left to say a second time.
  claim every each in result {
    if each.corrects.is_empty() and each.about is some(now) {
      not any was in old @told { is_within(was, now, 0) }
    }
  }

  claim not @has_news()
  claim identical(@tale, old @tale)

  story = @tale.events[..]
  wrong = event.overturned(@told, story).map(at => @told[at])
  fresh = event.news(@told, story).map(at => story[at])
  if wrong.is_empty() and fresh.is_empty() { return [] }

  sentences = @compose(column, wrong, fresh, most)
  @told = remember(story, @told, sentences)
  sentences
}

// Returns a first impression of the readings so far.
pub fn Narrator.introduce(edit self, column: Series, most: Size) -> List<Sentence> {
  [Sentence { text: @words(column).overview() }] + @tell_news(column, most)
}

// Counts the story so far as reported, without telling it. If she has already asked about it, this
// returns what has changed since.
pub fn Narrator.introduce_quietly(edit self, column: Series) -> List<Sentence> {
  claim corrects_all(result, old @told, @tale.events)
  claim if (old @told).is_empty() { result.is_empty() }
  claim not @has_news()

  has_asked = not @told.is_empty()
  news = @tell_news(column)
  if has_asked { news } else { [] }
}

// Takes it that she has heard all that's been told, so that the next catch-up starts from here.
pub fn Narrator.mark_as_heard(edit self, column: Series) {
  @mark = Mark { events: @told, reading_count: column.readings.size }
}

// Returns all that has changed since the last call. She may or may not have heard what was said in
// between, so this has to be right either way. The last sentence only says how far the value has
// got.
pub fn Narrator.catch_up(edit self, column: Series) -> List<Sentence> {
  claim corrects_all(result, old @mark.events, @tale.events)
  claim tells_all(result, old @mark.events, @tale.events)
  claim corrects_all(result, old @told, @tale.events)
  claim tells_all(result, old @told, @tale.events)
  claim is_up_to_date(@mark.events, @tale.events) and is_up_to_date(@told, @tale.events)

  // An answer of one sentence may be left out, since there was nothing to correct or to tell.
  claim if result.size == 1 {
    result[0].about is none and result[0].lead_in is none and result[0].corrects.is_empty()
  }

  story = @tale.events[..]
  wrong = event.overturned(@mark.events, story).map(at => @mark.events[at])
    + event.overturned(@told, story).map(at => @told[at])
  var positions = (event.news(@mark.events, story) + event.news(@told, story)).sorted()
  positions.dedup()
  changes = @compose(column, wrong, positions.map(at => story[at]), most: positions.size)

  prove every at in event.news(@mark.events, story) { tells(changes, story[at]) }
  prove every at in event.news(@told, story) { tells(changes, story[at]) }
  progress = @words(column).progress_since(@mark.reading_count)
  is_same = changes.is_empty() and @mark.reading_count < column.readings.size
  closing = Sentence { text: if is_same { "{progress} Its story is the same." } else { progress } }
  @told = remember(story, @told, changes)
  @mark = Mark {
    events: remember(story, @mark.events, changes),
    reading_count: column.readings.size,
  }

  changes + [closing]
}

// Any news comes first, since an answer mustn't contradict what she was told without saying so.
pub fn Narrator.answer(edit self, column: Series, question: Question) -> List<Sentence> {
  claim corrects_all(result, old @told, @tale.events)
  claim is_up_to_date(@told, @tale.events)

  news = @tell_news(column)
  words = @words(column)
  reply = match question {
    :status => @status(words)
    :detail(about) => @detail(words, about)
    :whole_story =>
      [Sentence { text: words.overview() }] + narrate(words, @tale.events) + @doubt(words)
  }

  @told = remember(@tale.events, @told, reply)
  news.filter(each => not reply.has(each)) + reply
}

// Leaves out a slope that the last event's sentence describes anyway.
fn without_lead_in(words: Wording, events: [Event]) -> List<Event> {
  claim result.size <= events.size
  claim every each in result {
    any other in events { identical(each, other) }
  }

  claim every each in events {
    any other in result {
      identical(each, other)
        or (other.kind is :level and is_same(words.slope_leading_to(other), each))
    }
  }

  slope = if events.last() is some(latest) { words.slope_leading_to(latest) } else { none }
  events.filter(each => each != slope)
}

fn narrate(words: Wording, events: [Event]) -> List<Sentence> {
  claim every now in events {
    if words.slope_leading_to(now) is some(slope) {
      any each in result { each.names(slope) }
    }
  }

  claim every now in events {
    any each in result { each.names(now) }
  }

  claim every each in result {
    each.corrects.is_empty() and any now in events { is_same(each.about, now) }
  }

  in_order = without_lead_in(words, events).sorted_by(each => each.first)
  in_order.map(each => Sentence {
    text: words.sentence(each),
    about: each,
    lead_in: words.slope_leading_to(each),
  })
}

fn correct(words: Wording, told: [Event], account: Event?) -> Sentence {
  claim identical(result.corrects[..], told)

  Sentence { text: words.correction(told, account), about: account, corrects: copy told }
}

// Admits it, if no trend runs up to the latest reading.
fn Narrator.doubt(self, words: Wording) -> List<Sentence> {
  if @tale.events.last() is some(latest) and latest.kind.is_trend and @tale.is_ongoing(latest) {
    return []
  }

  [Sentence { text: words.no_trend() }]
}

fn Narrator.status(self, words: Wording) -> List<Sentence> {
  latest = Sentence { text: words.latest_reading() }
  last = @tale.events.last()
  current = @tale.events.filter(each => each == last or @tale.is_ongoing(each))
  narrate(words, current) + @doubt(words) + [latest]
}

// Describes an event that was told earlier, as it now stands, or else the latest event.
fn Narrator.detail(self, words: Wording, about: Event?) -> List<Sentence> {
  account = if about is some(told) {
    @tale.account_of(told)
  } else {
    @tale.events.last().map(each => each)
  }

  var sentences = List<Sentence>()
  if about is some(told) and not (account is some(now) and now.bears_out(told)) {
    sentences.push(correct(words, [told], account))
  }

  if account is some(now) {
    for text in words.details(now) { sentences.push(Sentence { text, about: now }) }
  }

  sentences + [Sentence { text: words.overview(), about: account }]
}

// Lists the readings before `end`, and returns the position of the first of them too.
pub fn Narrator.readings_before(self, column: Series, end: Size) -> (List<Text>, Size) {
  if end == 0 { return (["{column.name} has no earlier readings."], 0) }
  from = max(end - readings_at_once, 0)
  (@words(column).exact_readings(from, end), from)
}

// Returns where a list of readings should end, to show an event as it now stands.
pub fn Narrator.end_of_readings(self, column: Series, about: Event?) -> Size {
  told = about else return column.readings.size
  if not told.kind.is_trend {
    return min(told.last + readings_at_once / 2, column.readings.size)
  }

  if @tale.account_of(told) is some(now) and now.continues(told) {
    now.last + 1
  } else {
    told.last + 1
  }
}

// Returns what she knows once she's up to date with the story. An event that wasn't just spoken of
// is remembered as it was told before, so that a correction is measured against what she heard.
fn remember(story: [Event], before: [Event], spoken: [Sentence]) -> List<Event> {
  claim is_up_to_date(result, story)

  // What was just said is remembered as it was said.
  claim every at in 0..story.size {
    if any each in spoken { each.names(story[at]) } { identical(result[at], story[at]) }
  }

  // Nothing that still stands is forgotten, unless it has just been told again.
  claim every was in before {
    (any kept in result { kept.identity() == was.identity() })
      or (every now in story { not now.bears_out(was) })
      or any now in story {
        now.bears_out(was) and any each in spoken { each.names(now) }
      }
  }

  var fresh = Set<Identity>()
  for at, sentence in spoken {
    invariant every key: Identity {
      fresh.has(key) == any each in spoken[..at] {
        each.about?.identity() == key or each.lead_in?.identity() == key
      }
    }

    if sentence.about is some(now) { fresh.add(now.identity()) }
    if sentence.lead_in is some(slope) { fresh.add(slope.identity()) }
  }

  var told = List<Event>()
  for at, now in story {
    invariant told.size == at and every done in 0..at {
      story[done].bears_out(told[done])
        and (not fresh.has(story[done].identity()) or identical(told[done], story[done]))
    }

    told.push(if fresh.has(now.identity()) { now } else { as_told(now, before, at) })
  }

  // An event may have been told in parts. The others go last, so the rest lines up with the story.
  spec aligned = told
  for at, was in before {
    invariant told.size >= aligned.size and identical(told[..aligned.size], aligned[..])
    invariant every kept in told {
      any now in story { now.bears_out(kept) }
    }

    invariant every done in before[..at] {
      (any kept in told { kept.identity() == done.identity() })
        or (every now in story { not now.bears_out(done) })
        or any now in story { now.bears_out(done) and fresh.has(now.identity()) }
    }

    if told.get(at)?.identity() == was.identity() { continue }
    now = event.bearer(story, was, at) else continue
    if not fresh.has(now.identity()) { told.push_unique(was) }
  }

  told
}

// Returns what was told of an event, or else the event itself. It's most likely at `usual_place`.
fn as_told(now: Event, told: [Event], usual_place: Size) -> Event {
  claim now.bears_out(result)

  if told.get(usual_place) is some(was) and now.bears_out(was) { return was }
  told.last_where(was => now.bears_out(was)) else now
}

// An event may have been told more than once, as it grew. That takes only one correction.
fn without_repeats(told: [Event]) -> List<Event> {
  claim every was in told {
    any each in result { overlaps(each, was) }
  }

  var distinct = List<Event>()
  for was in told {
    if not distinct.any(each => was.continues(each) or each.continues(was)) { distinct.push(was) }
  }

  distinct
}

// Neighbors that one event now accounts for share a sentence.
fn corrections(words: Wording, wrong: [Event]) -> List<Sentence> {
  claim every was in wrong { takes_back(result, was) }
  claim every each in result { not each.corrects.is_empty() }

  in_order = without_repeats(wrong).sorted_by(was => was.last)
  groups = in_order.chunks_by(was => words.tale.account_of(was))
  prove every was in in_order {
    any group in groups {
      any each in group { identical(each, was) }
    }
  }

  groups.map(group => correct(words, group, words.tale.account_of(group[0])))
}

// A correction that ends in a spike says all that there is to say of that.
fn Sentence.covers(self, now: Event) -> Bool { now.kind is :spike | :dip and @about == now }

// Corrections come first, and none is left out. Then come the last `most` of the fresh events.
fn Narrator.compose(
  self,
  column: Series,
  wrong: [Event],
  fresh: [Event],
  most: Size,
) -> List<Sentence> {
  claim every was in wrong { takes_back(result, was) }
  claim if fresh.size <= most {
    every now in fresh { tells(result, now) }
  }

  claim every each in result {
    if each.corrects.is_empty() and each.about is some(told) {
      any now in fresh { is_same(told, now) }
    }
  }

  words = @words(column)
  var sentences = corrections(words, wrong)
  untold = without_lead_in(words, fresh).filter(now => not sentences.any(each => each.covers(now)))
  if untold.size > most {
    left_out = (untold.size - most).with_noun("earlier change", "earlier changes")
    sentences.push(Sentence { text: "{column.name} has {left_out}. Press w for its whole story." })
  }

  sentences + narrate(words, untold.last_items(most))
}
