// Tells one column's story, and remembers what it has told.
import ./event { Event }
import ./series { Series }
import ./story { Story }
import ./wording { Wording }

// How many of a story's last events may still have their ends moved.
const most_unsettled = 8

pub data Sentence { text: Text, about: Event? = none }

// Every method has to be given the same series, after `update` has seen all of it.
pub type Narrator { tale: Story, told: List<Event> = [] }

pub fn Narrator.new() -> Narrator { Narrator { tale: Story.new() } }

pub fn Narrator.update(edit self, column: Series) { @tale.update(column) }

fn Narrator.words(self, column: Series) -> Wording { Wording { column, tale: @tale } }

pub fn Narrator.has_news(self) -> Bool {
  not event.news(@told, @tale.events).is_empty()
    or not event.overturned(@told, @tale.events).is_empty()
}

// Returns the corrections and the news, which then count as told. It's empty if the story is the
// same. Of a burst of news, only the last `most` events are told.
pub fn Narrator.tell_news(edit self, column: Series, most: Size = 3) -> List<Sentence> {
  story = @tale.events[..]
  wrong = event.overturned(@told, story).map(at => @told[at])
  fresh = event.news(@told, story).map(at => story[at])
  if wrong.is_empty() and fresh.is_empty() { return [] }

  sentences = @compose(column, wrong, fresh, most)
  @remember(sentences)
  sentences
}

// Returns a first impression of the readings so far.
pub fn Narrator.introduce(edit self, column: Series, most: Size) -> List<Sentence> {
  [Sentence { text: @words(column).overview() }] + @tell_news(column, most)
}

// Notes that she now knows the story. An event that wasn't just spoken of is remembered as it was
// told, so that a correction is measured against what she heard.
fn Narrator.remember(edit self, spoken: [Sentence]) {
  var told = copy @tale.events
  for at in max(told.size - most_unsettled, 0)..told.size {
    now = told[at]
    if spoken.any(each => each.about == now) { continue }
    if @told.last_items(2 * most_unsettled).last_where(was => now.bears_out(was)) is some(was) {
      told[at] = was
    }
  }

  @told = told
}

// Corrections come first, and none is left out. Then come the last `most` of the fresh events.
fn Narrator.compose(
  self,
  column: Series,
  wrong: [Event],
  fresh: [Event],
  most: Size,
) -> List<Sentence> {
  words = @words(column)
  var sentences = List<Sentence>(), covered = List<Event>()
  for group in wrong.chunks_by(was => @tale.account_of(was)) {
    account = @tale.account_of(group[0])
    sentences.push(Sentence { text: words.correction(group, account), about: account })
    if account is some(now) and now.kind is :spike | :dip { covered.push(now) }
  }

  if fresh.last() is some(latest) and words.slope_leading_to(latest) is some(slope) {
    covered.push(slope)
  }

  untold = fresh.filter(each => not covered.has(each))
  if untold.size > most {
    left_out = (untold.size - most).with_noun("earlier change", "earlier changes")
    sentences.push(Sentence { text: "{column.name} has {left_out}. Press w for its whole story." })
  }

  for each in untold.last_items(most).sorted_by(each => each.first) {
    sentences.push(Sentence { text: words.sentence(each), about: each })
  }

  sentences
}
