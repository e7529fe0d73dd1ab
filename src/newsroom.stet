// All that's known of the file: its columns, their narrators and any trouble in reading it.
import ./event { Event }
import ./follower { Growth }
import ./health { Health }
import ./narrator { Narrator, Question, Sentence }
import ./sheet { Choices, Sheet }

// With more columns than this, each is introduced by its latest event alone.
const few_columns = 2

// What a line is about. `edition` counts the times that the file had been replaced, and `column` is
// a position in the sheet's series. In a list of readings, `listed_from` is the first of them.
pub type Topic { edition: Size, column: Size, about: Event? = none, listed_from: Size? = none }

pub type Request = summary | next_column | previous_column | detail | readings | whole_story

pub data Line { text: Text, topic: Topic? = none }

// There's a narrator for each of the sheet's series. `notices` are lines that are waiting to be
// said.
pub type Newsroom {
  columns: Sheet,
  feed: Health,
  narrators: List<Narrator> = [],
  notices: List<Text> = [],
  edition: Size = 0,
  is_behind: Bool = true,
  has_introduced: Bool = false,
}

pub fn Newsroom.new(take choices: Choices) -> Newsroom {
  Newsroom { columns: Sheet.new(choices), feed: Health.new() }
}

pub fn Newsroom.receive(edit self, growth: Growth, now: Duration) {
  if growth.is_replaced { @start_over() }
  if growth.lines.strip_suffix("\n") is some(lines) {
    for line in lines.split('\n') { @columns.add_line(line.strip_suffix("\r") else line) }
  }

  @narrators.grow_to(@columns.series.size, Narrator.new())
  for at, column in @columns.series { @narrators[at].update(column) }
  @is_behind = growth.has_more
  if not @is_behind { @feed.observe(@columns, now) }
}

pub fn Newsroom.note_trouble(edit self, take reason: Text) { @feed.note_trouble(reason) }

fn Newsroom.start_over(edit self) {
  // What happened at the end of the old file is still told.
  last_news = @tell_news().map(line => copy line.text)
  notices = last_news + ["The file was replaced, so I'm starting over."]
  self = Newsroom {
    columns: @columns.emptied(),
    feed: Health.new(),
    edition: @edition + 1,
    notices,
  }
}

// Returns the positions of the columns that have any readings.
fn Newsroom.live_columns(self) -> List<Size> {
  List
    .filled_by(@narrators.size, at => Size(at))
    .filter(at => not @columns.series[at].readings.is_empty())
}

fn Newsroom.lines_about(self, column: Size, sentences: [Sentence]) -> List<Line> {
  sentences.map(each => Line {
    text: each.text,
    topic: Topic { edition: @edition, column, about: each.about },
  })
}

pub fn Newsroom.has_news(self) -> Bool {
  not @notices.is_empty() or @feed.has_news(@columns) or @narrators.any(each => each.has_news())
}

fn Newsroom.tell_notices(edit self) -> List<Line> {
  notices = replace(edit @notices, []) + @feed.tell_news(@columns)
  notices.map(text => Line { text })
}

// Returns what there is to say without being asked, which then counts as told.
pub fn Newsroom.tell_news(edit self) -> List<Line> {
  var lines = @tell_notices()

  // Part of a backlog would be old news.
  if @is_behind { return lines }

  live = @live_columns()
  for at in live {
    column = @columns.series[at]
    most = if live.size <= few_columns { 3 } else { 1 }
    edit teller = @narrators[at]
    sentences = if @has_introduced {
      teller.tell_news(column)
    } else {
      teller.introduce(column, most)
    }

    lines.append(@lines_about(at, sentences))
  }

  if not live.is_empty() { @has_introduced = true }
  lines
}

// Answers a key. `topic` is that of the line under the cursor, or else of the last that was said.
pub fn Newsroom.answer(edit self, request: Request, topic: Topic?) -> List<Line> {
  live = @live_columns()
  if @is_behind {
    return @tell_news() + [Line { text: "I haven't read to the end of the file yet." }]
  }

  if live.is_empty() {
    return @tell_news() + [Line { text: "There's nothing to describe yet." }]
  }

  is_stale = topic is some(earlier) and earlier.edition != @edition
  current = if is_stale { none } else { topic }
  column = current?.column else live[0]
  place = live.find(column) else panic("a topic's column has readings")
  notices = @tell_notices()
  reply = match request {
    :summary => {
      var lines = @feed.summary(@columns).map(text => Line { text })
      for at in live { lines.append(@ask(at, :status)) }
      lines
    }
    :next_column => @ask(live[(place + 1) % live.size], :status)
    :previous_column => @ask(live[(place + live.size - 1) % live.size], :status)
    :whole_story => @ask(column, :whole_story)
    :detail | :readings if is_stale => [Line { text: "That was before the file was replaced." }]
    :detail => @ask(column, :detail(current?.about))
    :readings => @list_readings(current else Topic { edition: @edition, column })
  }

  notices.filter(line => not reply.has(line)) + reply
}

fn Newsroom.ask(edit self, column: Size, question: Question) -> List<Line> {
  sentences = @narrators[column].answer(@columns.series[column], question)
  @lines_about(column, sentences)
}

// Asking again about a list of readings goes further back.
fn Newsroom.list_readings(self, topic: Topic) -> List<Line> {
  teller = @narrators[topic.column]
  column = @columns.series[topic.column]
  end = topic.listed_from else teller.end_of_readings(column, topic.about)
  (texts, from) = teller.readings_before(column, end)
  texts.map(text => Line { text, topic: Topic { ..topic, listed_from: from } })
}
