// Decides when things are said, and carries out her commands. This module uses neither the terminal
// nor the disk.
import ./follower { Growth }
import ./newsroom { Line, Newsroom, Request, Topic }
import ./sheet
import ./transcript { Height, Place, Transcript }

// How long new text stays before the page may turn by itself, so that a screen reader can take it.
const page_rest = 3s

pub type Command =
  | ask(Request)
  | back
  | help
  | pause
  | listen
  | up
  | down
  | page_up
  | page_down
  | first

const help_lines: List<Text> = [
  "s sums up every column. Tab and Shift-Tab go through them one at a time.",
  "c catches up on all that has changed since you last pressed it.",
  "d or Enter gives detail on the sentence at the cursor, or else the last one.",
  "r reads its exact readings. Press r again for earlier ones.",
  "w tells its column's whole story.",
  "g compares the groups in that column, if you started with --by.",
  "Up and Down read earlier sentences. News waits while you read.",
  "Page Up and Page Down, or b and Space, turn pages. Home goes to the start.",
  "Backspace returns to the sentence that you asked about.",
  "p pauses or resumes. End or Escape goes back to listening.",
  "h repeats this help. q quits.",
]

// `topics` has the topic of each entry of the transcript that has one. `written_at` is when text
// last appeared, counted from the program's start.
pub type App {
  pub readonly transcript: Transcript,
  news: Newsroom,
  waiting: List<Line> = [],  // news that's waiting for room on the page
  topics: List<(Size, Topic)> = [],
  asked_from: List<Place> = [],
  written_at: Duration = 0s,
  has_rung: Bool = false,
}
  // While she reads, only her own keys and a resize change the text, the page or the cursor.
  claim every method except [obey, pause, listen, show_answer, resize] {
    if (old @transcript).cursor is not none { identical(@transcript, old @transcript) }
  }

pub fn App.new(file_name: Str, take choices: sheet.Choices) -> App {
  greeting = Line { text: "Following {file_name}. Press h for help." }
  App { transcript: Transcript.new(), news: Newsroom.new(choices), waiting: [greeting] }
}

pub fn App.resize(edit self, width: Size, height: Height) { @transcript.resize(width, height) }

pub fn App.receive(edit self, growth: Growth, now: Duration) { @news.receive(growth, now) }

pub fn App.is_behind(self) -> Bool { @news.is_behind }

pub fn App.note_trouble(edit self, take reason: Text) { @news.note_trouble(reason) }

// Does what happens without a key. Returns true if the bell should ring, as it does once when news
// has to wait for her to finish reading.
pub fn App.tick(edit self, now: Duration) -> Bool {
  claim if not (old @waiting).is_empty() { @worded() == (old self).worded() }

  if not @transcript.is_listening() {
    should_ring = not @has_rung and @has_news()
    if should_ring { @has_rung = true }
    return should_ring
  }

  // News is worded only when it's about to be shown, so that it isn't stale.
  @has_rung = false
  if @waiting.is_empty() { @waiting = @news.tell_news() }
  @show_waiting(now)
  false
}

fn App.has_news(self) -> Bool { not @waiting.is_empty() or @news.has_news() }

// All that has been said, and then all that's waiting to be.
spec fn App.worded(self) -> [Text] { @transcript.entries + @waiting.map(line => line.text) }

// Shows as much of the waiting news as there's room for.
fn App.show_waiting(edit self, now: Duration) {
  // No line is dropped, repeated or put out of order.
  claim @worded() == (old self).worded()

  bottom = @transcript.bottom
  is_rested = now - @written_at >= page_rest
  @transcript.advance(may_turn_page: is_rested)
  while @transcript.is_up_to_date() and not @waiting.is_empty() {
    may_turn_page = is_rested and @transcript.bottom == bottom
    if not may_turn_page and not @transcript.has_room_for(@waiting[0].text) { break }
    line = @waiting.remove(0)
    @note_topics([line])
    @transcript.add(line.text)
    @transcript.advance(may_turn_page)
  }

  if @transcript.bottom != bottom { @written_at = now }
}

pub fn App.obey(edit self, command: Command, now: Duration) {
  // No key loses news that's waiting.
  claim every line in old @waiting { @worded().has(line.text) }

  @written_at = now
  match command {
    :ask(request) => {
      answer = @news.answer(request, @topic())
      lines = replace(edit @waiting, []) + answer
      @note_topics(lines)
      @show_answer(lines.map(line => copy line.text))
      if not @has_news() { @has_rung = false }
    }
    :back => if @asked_from.pop() is some(place) { @transcript.go_to(place) }
    :help => @show_answer(help_lines)
    :pause => if @transcript.is_listening() { @pause() } else { @listen() }
    :listen => @listen()
    :up => @transcript.move_up(1)
    :down => @transcript.move_down(1)
    :page_up => @transcript.move_up(@transcript.height)
    :page_down => @transcript.next_page()
    :first => @transcript.move_up(@transcript.rows.size)
  }
}

// Call this just before the lines are added to the transcript.
fn App.note_topics(edit self, lines: [Line]) {
  for index, line in lines {
    if line.topic is some(topic) { @topics.push((@transcript.entries.size + index, topic)) }
  }
}

// Returns the topic of the sentence at the cursor, or of the nearest one before it that has one.
fn App.topic(self) -> Topic? {
  row = @transcript.rows.get(@transcript.cursor else (@transcript.bottom - 1))
  entry = (try row).entry
  (try @topics.last_where(((at, _)) => at <= entry)).1
}

fn App.show_answer(edit self, lines: [Text]) {
  if @transcript.place() is some(place) { @asked_from.push(place) }
  @transcript.show_answer(lines)
}

// A pause is just the cursor resting on text.
fn App.pause(edit self) {
  @transcript.show_answer(["Paused. Press p to resume."])
  if @transcript.is_listening() { @transcript.move_up(1) }
}

fn App.listen(edit self) {
  @transcript.listen()
  @transcript.show_answer(["Listening."])
}
