// Decides when things are said, and carries out her commands. This module uses neither the terminal
// nor the disk.
import ./follower { Growth }
import ./newsroom { Newsroom }
import ./sheet
import ./transcript { Height, Transcript }

// How long new text stays before the page may turn by itself, so that a screen reader can take it.
const page_rest = 3s

pub type Command = help | pause | listen | up | down | page_up | page_down | first

const help_lines: List<Text> = [
  "Up and Down read earlier sentences. News waits while you read.",
  "Page Up and Page Down, or b and Space, turn pages. Home goes to the start.",
  "p pauses or resumes. End or Escape goes back to listening.",
  "h repeats this help. q quits.",
]

// `written_at` is when text last appeared, counted from the program's start.
pub type App {
  pub readonly transcript: Transcript,
  news: Newsroom,
  written_at: Duration = 0s,
  has_rung: Bool = false,
}

pub fn App.new(file_name: Str, take choices: sheet.Choices) -> App {
  var transcript = Transcript.new()
  transcript.add("Following {file_name}. Press h for help.")
  App { transcript, news: Newsroom.new(choices) }
}

pub fn App.resize(edit self, width: Size, height: Height) { @transcript.resize(width, height) }

pub fn App.receive(edit self, growth: Growth, now: Duration) { @news.receive(growth, now) }

pub fn App.note_trouble(edit self, take reason: Text) { @news.note_trouble(reason) }

// Does what happens without a key. Returns true if the bell should ring, as it does once when news
// has to wait for her to finish reading.
pub fn App.tick(edit self, now: Duration) -> Bool {
  if not @transcript.is_listening() {
    should_ring = not @has_rung and @news.has_news()
    if should_ring { @has_rung = true }
    return should_ring
  }

  // News is worded only when it can be shown, so that it's never stale.
  if @transcript.is_up_to_date() {
    for line in @news.tell_news() { @transcript.add(line.text) }
    @has_rung = false
  }

  bottom = @transcript.bottom
  @transcript.advance(may_turn_page: now - @written_at >= page_rest)
  if @transcript.bottom != bottom { @written_at = now }
  false
}

pub fn App.obey(edit self, command: Command, now: Duration) {
  @written_at = now
  match command {
    :help => @transcript.show_answer(help_lines)
    :pause => if @transcript.is_listening() { @pause() } else { @listen() }
    :listen => @listen()
    :up => @transcript.move_up(1)
    :down => @transcript.move_down(1)
    :page_up => @transcript.move_up(@transcript.height)
    :page_down => @transcript.next_page()
    :first => @transcript.move_up(@transcript.rows.size)
  }
}

// A pause is just the cursor resting on text.
fn App.pause(edit self) {
  @transcript.show_answer(["Paused. Press p to resume."])
  if @transcript.is_listening() { @transcript.move_up(1) }
}

fn App.listen(edit self) {
  @transcript.listen()
  @transcript.show_answer(["Listening."])
}
