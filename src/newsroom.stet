// All that's known of the file: its columns, their narrators and any trouble in reading it.
import ./event { Event }
import ./follower { Growth }
import ./health { Health }
import ./intake { Intake }
import ./narrator { Narrator, Question, Sentence }
import ./roster { Remark, Roster }
import ./sheet { Choices, Sheet }

// With more columns than this, each is introduced by its latest event alone.
const few_columns = 2

// What a line is about. `edition` counts the times that the file had been replaced, and `column` is
// a position in the sheet's series. In a list of readings, `listed_from` is the first of them. A
// line that `is_before` its column hasn't told it, so Tab goes to that column and not past it.
pub type Topic {
  edition: Size,
  column: Size,
  about: Event? = none,
  listed_from: Size? = none,
  is_before: Bool = false,
}

pub type Request =
  | catch_up
  | summary
  | next_column
  | previous_column
  | detail
  | readings
  | whole_story
  | comparison

pub data Line { text: Text, topic: Topic? = none }

// There's a narrator for each of the sheet's series. `notices` are lines that are waiting to be
// said. `missed` is for the next catch-up, and has what happened to files that have since been
// replaced. There's a `register` once the opening has been said.
pub type Newsroom {
  intake: Intake,
  columns: Sheet,
  feed: Health,
  narrators: List<Narrator> = [],
  notices: List<Text> = [],
  missed: List<Text> = [],
  edition: Size = 0,
  pub readonly is_behind: Bool = true,
  register: Roster? = none,
  has_warned_of_wait: Bool = false,
}

pub fn Newsroom.new(take choices: Choices) -> Newsroom {
  Newsroom { intake: Intake.new(choices), columns: Sheet.new(choices), feed: Health.new() }
}

fn Newsroom.has_introduced(self) -> Bool { @register is not none }

pub fn Newsroom.receive(edit self, growth: Growth, now: Duration) {
  delivery = @intake.receive(growth, now)
  if delivery.starts_over { @start_over() }
  if delivery.begins_at_bottom {
    @notices.push("The newest row is first, so I'm reading from the bottom up.")
  }

  if delivery.has_moved { @columns.note_move() }
  for row in delivery.rows { @columns.add(row) }

  // Where a piece of the file ends depends on the other groups' rows, so it mustn't sway the fit.
  @update_narrators(has_more: delivery.has_more)
  if delivery.has_more and not @has_introduced() and not @has_warned_of_wait {
    @notices.push("It's a long file, so this may take a moment.")
    @has_warned_of_wait = true
  }

  @is_behind = delivery.has_more
  if @intake.is_utf16() {
    @feed.note_utf16()
  } else if not @is_behind {
    @feed.observe(@columns, now)
  }
}

fn Newsroom.update_narrators(edit self, has_more: Bool) {
  @narrators.grow_to(@columns.series.size, Narrator.new())
  for at, column in @columns.series { @narrators[at].update(column, has_more) }
}

pub fn Newsroom.note_trouble(edit self, take reason: Text) { @feed.note_trouble(reason) }

fn Newsroom.start_over(edit self) {
  // What happened at the end of the old file is still told.
  @update_narrators(has_more: false)
  replaced: List<Text> = ["The file was replaced, so I'm starting over."]
  notices = @tell_news().map(line => copy line.text) + replaced
  missed = @catch_up().map(line => copy line.text) + replaced
  self = Newsroom {
    intake: @intake,
    columns: @columns.emptied(),
    feed: Health.new(),
    edition: @edition + 1,
    notices,
    missed,
  }
}

fn Newsroom.lines_about(self, column: Size, sentences: [Sentence]) -> List<Line> {
  sentences.map(each => Line {
    text: each.text,
    topic: Topic { edition: @edition, column, about: each.about },
  })
}

fn Newsroom.lines_of(self, remarks: [Remark]) -> List<Line> {
  remarks.map(each => Line {
    text: each.text,
    topic: each.story.map(column => Topic { edition: @edition, column }),
  })
}

pub fn Newsroom.has_news(self) -> Bool {
  not @notices.is_empty()
    or (@register is some(groups) and groups.has_news(@columns))
    or @feed.has_news(@columns)
    or @narrators.any(each => each.has_news())
}

fn Newsroom.tell_notices(edit self) -> List<Line> {
  notices = replace(edit @notices, []) + @feed.tell_news(@columns)
  var lines = notices.map(text => Line { text })
  if not @is_behind and edit @register is some(groups) {
    arrivals = groups.tell_news(@columns)
    lines.append(@lines_of(arrivals))
  }

  lines
}

// Returns what there is to say without being asked, which then counts as told.
pub fn Newsroom.tell_news(edit self) -> List<Line> {
  var lines = @tell_notices()

  // Part of a backlog would be old news.
  if @is_behind { return lines }

  if not @has_introduced() { return lines + @introduce() }
  for at in @columns.stories() {
    sentences = @narrators[at].tell_news(@columns.series[at])
    lines.append(@lines_about(at, sentences))
  }

  lines
}

// Returns the opening, once there's a story to tell.
fn Newsroom.introduce(edit self) -> List<Line> {
  live = @columns.stories()
  if live.is_empty() { return [] }
  @register = Roster.new(@columns)
  var lines = roster.opening(@columns).map(text => Line { text })
  is_brief = roster.is_crowd(@columns, live.size)
  if is_brief {
    topic = Topic { edition: @edition, column: live[0], is_before: true }
    lines.push(Line { text: "Press g to compare them, or s to hear each.", topic })
  }

  for at in live {
    column = @columns.series[at]
    edit teller = @narrators[at]
    sentences = if is_brief {
      teller.introduce_quietly(column)
    } else {
      teller.introduce(column, most: if live.size <= few_columns { 3 } else { 1 })
    }

    // She's there when the program starts, but may not be when the file is replaced.
    if @edition == 0 { teller.mark_as_heard(column) }
    lines.append(@lines_about(at, sentences))
  }

  lines
}

// Answers a key. `topic` is that of the line under the cursor, or else of the last that was said.
pub fn Newsroom.answer(edit self, request: Request, topic: Topic?) -> List<Line> {
  live = @columns.stories()
  if @is_behind {
    return @tell_news() + [Line { text: "I haven't read to the end of the file yet." }]
  }

  left_out = if request is :summary {
    @feed.unmet_values(@columns) + roster.overflow(@columns)
  } else {
    List<Text>()
  }

  if live.is_empty() and (request is not :catch_up or @missed.is_empty()) {
    reasons: List<Text> = if @intake.is_utf16() {
      @feed.summary(@columns)
    } else {
      left_out + ["There's nothing to describe yet."]
    }

    return @tell_news().filter(line => not reasons.has(line.text))
      + reasons.map(text => Line { text })
  }

  is_stale = topic is some(earlier) and earlier.edition != @edition
  current = if is_stale { none } else { topic }
  notices = @tell_notices()
  reply = match request {
    :catch_up => {
      warnings = @feed.summary(@columns).map(text => Line { text })
      [Line { text: "Since you last caught up:" }] + @catch_up() + warnings
    }
    :summary => {
      var lines = (@feed.summary(@columns) + left_out).map(text => Line { text })
      for at in live { lines.append(@ask(at, :status)) }
      lines
    }
    :next_column =>
      @ask(neighbor(live, current, if current?.is_before == true { 0 } else { 1 }), :status)
    :previous_column => @ask(neighbor(live, current, -1), :status)
    :whole_story => @ask(neighbor(live, current, 0), :whole_story)
    :comparison => @lines_of(roster.comparison(@columns, neighbor(live, current, 0)))
    :detail | :readings if is_stale => [Line { text: "That was before the file was replaced." }]
    :detail => @ask(neighbor(live, current, 0), :detail(current?.about))
    :readings => @list_readings(current else Topic { edition: @edition, column: live[0] })
  }

  notices.filter(line => not reply.has(line)) + reply
}

// Returns the column that's this many places after the topic's, or after the first if there's none.
fn neighbor(live: [Size], topic: Topic?, distance: Int) -> Size {
  place = live.find(topic?.column else live[0]) else panic("a topic's column has readings")
  live[(place + distance).floor_mod(live.size)]
}

fn Newsroom.catch_up(edit self) -> List<Line> {
  var lines = replace(edit @missed, []).map(text => Line { text })
  if edit @register is some(groups) {
    arrivals = groups.catch_up(@columns)
    lines.append(@lines_of(arrivals))
  }

  live = @columns.stories()
  var untold: Size = 0
  for at in live {
    sentences = @narrators[at].catch_up(@columns.series[at])

    // The last sentence only says how far the value has got, and any before it is a change. So if
    // it's alone, nothing is lost by leaving it out, as `Narrator.catch_up` claims.
    is_same = sentences.size == 1
    if is_same and roster.is_crowd(@columns, live.size) {
      untold += 1
    } else {
      lines.append(@lines_about(at, sentences))
    }
  }

  if untold > 0 { lines.push(Line { text: say_same(untold, live.size) }) }
  lines
}

fn say_same(count: Size, story_count: Size) -> Text {
  if count == story_count { return "All {count.with_commas()} stories are the same." }
  if count == 1 { return "The other story is the same." }
  "The other {count.with_commas()} stories are the same."
}

fn Newsroom.ask(edit self, column: Size, question: Question) -> List<Line> {
  sentences = @narrators[column].answer(@columns.series[column], question)
  @lines_about(column, sentences)
}

// Asking again about a list of readings goes further back.
fn Newsroom.list_readings(self, topic: Topic) -> List<Line> {
  teller = @narrators[topic.column]
  column = @columns.series[topic.column]
  end = topic.listed_from else teller.end_of_readings(column, topic.about)
  (texts, from) = teller.readings_before(column, end)
  texts.map(text => Line { text, topic: Topic { ..topic, listed_from: from, is_before: false } })
}
