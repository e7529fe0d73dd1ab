// All that's known of the file: its columns, their narrators and any trouble in reading it.
import ./event { Event }
import ./follower { Growth }
import ./health { Health }
import ./narrator { Narrator, Sentence }
import ./sheet { Choices, Sheet }

// With more columns than this, each is introduced by its latest event alone.
const few_columns = 2

// What a line is about. `column` is a position in the sheet's series.
pub data Topic { column: Size, about: Event? = none }

pub data Line { text: Text, topic: Topic? = none }

// There's a narrator for each of the sheet's series. `notices` are lines that are waiting to be
// said.
pub type Newsroom {
  columns: Sheet,
  feed: Health,
  narrators: List<Narrator> = [],
  notices: List<Text> = [],
  is_behind: Bool = true,
  has_introduced: Bool = false,
}

pub fn Newsroom.new(take choices: Choices) -> Newsroom {
  Newsroom { columns: Sheet.new(choices), feed: Health.new() }
}

pub fn Newsroom.receive(edit self, growth: Growth, now: Duration) {
  if growth.is_replaced { @start_over() }
  if growth.lines.strip_suffix("\n") is some(lines) {
    for line in lines.split('\n') { @columns.add_line(line.strip_suffix("\r") else line) }
  }

  @narrators.grow_to(@columns.series.size, Narrator.new())
  for at, column in @columns.series { @narrators[at].update(column) }
  @is_behind = growth.has_more
  if not @is_behind { @feed.observe(@columns, now) }
}

pub fn Newsroom.note_trouble(edit self, take reason: Text) { @feed.note_trouble(reason) }

fn Newsroom.start_over(edit self) {
  // What happened at the end of the old file is still told.
  last_news = @tell_news().map(line => copy line.text)
  notices = last_news + ["The file was replaced, so I'm starting over."]
  self = Newsroom { columns: @columns.emptied(), feed: Health.new(), notices }
}

// Returns the positions of the columns that have any readings.
fn Newsroom.live_columns(self) -> List<Size> {
  List
    .filled_by(@narrators.size, at => Size(at))
    .filter(at => not @columns.series[at].readings.is_empty())
}

fn lines_about(column: Size, sentences: [Sentence]) -> List<Line> {
  sentences.map(each => Line { text: each.text, topic: Topic { column, about: each.about } })
}

pub fn Newsroom.has_news(self) -> Bool {
  not @notices.is_empty() or @feed.has_news(@columns) or @narrators.any(each => each.has_news())
}

// Returns what there is to say without being asked, which then counts as told.
pub fn Newsroom.tell_news(edit self) -> List<Line> {
  notices = replace(edit @notices, []) + @feed.tell_news(@columns)
  var lines = notices.map(text => Line { text })

  // Part of a backlog would be old news.
  if @is_behind { return lines }

  live = @live_columns()
  for at in live {
    (column, most) = (@columns.series[at], if live.size <= few_columns { 3 } else { 1 })
    edit teller = @narrators[at]
    sentences = if @has_introduced {
      teller.tell_news(column)
    } else {
      teller.introduce(column, most)
    }

    lines.append(lines_about(at, sentences))
  }

  if not live.is_empty() { @has_introduced = true }
  lines
}
