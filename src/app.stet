// Decides when things are said, and carries out her commands. This module uses neither the terminal
// nor the disk.
import ./follower { Growth }
import ./newsroom { Line, Newsroom, Request, Topic }
import ./sheet
import ./transcript { Height, Place, Transcript }

// How long new text stays before the page may turn by itself, so that a screen reader can take it.
const page_rest = 3s

pub type Command =
  | ask(Request)
  | back
  | help
  | pause
  | listen
  | up
  | down
  | page_up
  | page_down
  | first

const help_lines: List<Text> = [
  "s sums up every column. Tab and Shift-Tab go through them one at a time.",
  "c catches up on all that has changed since you last pressed it.",
  "d or Enter gives detail on the sentence at the cursor, or else the last one.",
  "r reads its exact readings. Press r again for earlier ones.",
  "w tells its column's whole story.",
  "Up and Down read earlier sentences. News waits while you read.",
  "Page Up and Page Down, or b and Space, turn pages. Home goes to the start.",
  "Backspace returns to the sentence that you asked about.",
  "p pauses or resumes. End or Escape goes back to listening.",
  "h repeats this help. q quits.",
]

// `topics` has the topic of each entry of the transcript that has one. `written_at` is when text
// last appeared, counted from the program's start.
pub type App {
  pub readonly transcript: Transcript,
  news: Newsroom,
  topics: List<(Size, Topic)> = [],
  asked_from: List<Place> = [],
  written_at: Duration = 0s,
  has_rung: Bool = false,
}

pub fn App.new(file_name: Str, take choices: sheet.Choices) -> App {
  var transcript = Transcript.new()
  transcript.add("Following {file_name}. Press h for help.")
  App { transcript, news: Newsroom.new(choices) }
}

pub fn App.resize(edit self, width: Size, height: Height) { @transcript.resize(width, height) }

pub fn App.receive(edit self, growth: Growth, now: Duration) { @news.receive(growth, now) }

pub fn App.note_trouble(edit self, take reason: Text) { @news.note_trouble(reason) }

// Does what happens without a key. Returns true if the bell should ring, as it does once when news
// has to wait for her to finish reading.
pub fn App.tick(edit self, now: Duration) -> Bool {
  if not @transcript.is_listening() {
    should_ring = not @has_rung and @news.has_news()
    if should_ring { @has_rung = true }
    return should_ring
  }

  // News is worded only when it can be shown, so that it's never stale.
  if @transcript.is_up_to_date() {
    lines = @news.tell_news()
    @note_topics(lines)
    for line in lines { @transcript.add(line.text) }
    @has_rung = false
  }

  bottom = @transcript.bottom
  @transcript.advance(may_turn_page: now - @written_at >= page_rest)
  if @transcript.bottom != bottom { @written_at = now }
  false
}

pub fn App.obey(edit self, command: Command, now: Duration) {
  @written_at = now
  match command {
    :ask(request) => {
      lines = @news.answer(request, @topic())
      @note_topics(lines)
      @show_answer(lines.map(line => copy line.text))
    }
    :back => if @asked_from.pop() is some(place) { @transcript.go_to(place) }
    :help => @show_answer(help_lines)
    :pause => if @transcript.is_listening() { @pause() } else { @listen() }
    :listen => @listen()
    :up => @transcript.move_up(1)
    :down => @transcript.move_down(1)
    :page_up => @transcript.move_up(@transcript.height)
    :page_down => @transcript.next_page()
    :first => @transcript.move_up(@transcript.rows.size)
  }
}

// Call this just before the lines are added to the transcript.
fn App.note_topics(edit self, lines: [Line]) {
  for index, line in lines {
    if line.topic is some(topic) { @topics.push((@transcript.entries.size + index, topic)) }
  }
}

// Returns the topic of the sentence at the cursor, or of the nearest one before it that has one.
fn App.topic(self) -> Topic? {
  row = @transcript.rows.get(@transcript.cursor else (@transcript.bottom - 1))
  entry = (try row).entry
  (try @topics.last_where(((at, _)) => at <= entry)).1
}

fn App.show_answer(edit self, lines: [Text]) {
  if @transcript.place() is some(place) { @asked_from.push(place) }
  @transcript.show_answer(lines)
}

// A pause is just the cursor resting on text.
fn App.pause(edit self) {
  @transcript.show_answer(["Paused. Press p to resume."])
  if @transcript.is_listening() { @transcript.move_up(1) }
}

fn App.listen(edit self) {
  @transcript.listen()
  @transcript.show_answer(["Listening."])
}
