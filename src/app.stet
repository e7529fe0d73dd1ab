// What the program says, and when. This module uses neither the terminal nor the disk.
import ./transcript { Height, Transcript }

// How long new text stays before the page may turn by itself, so that a screen reader can take it.
const page_rest = 3s

pub type Command = help | pause | listen | up | down | page_up | page_down | first

const help_lines: List<Text> = [
  "Up and Down read earlier sentences. News waits while you read.",
  "Page Up and Page Down, or b and Space, turn pages. Home goes to the start.",
  "p pauses or resumes. End or Escape goes back to listening.",
  "h repeats this help. q quits.",
]

// `written_at` is when text last appeared, counted from the program's start.
pub type App { pub readonly transcript: Transcript, written_at: Duration = 0s }

pub fn App.new() -> App {
  var transcript = Transcript.new()
  transcript.add("Press h for help.")
  App { transcript }
}

pub fn App.resize(edit self, width: Size, height: Height) { @transcript.resize(width, height) }

// Does what happens without a key.
pub fn App.tick(edit self, now: Duration) {
  bottom = @transcript.bottom
  @transcript.advance(may_turn_page: now - @written_at >= page_rest)
  if @transcript.bottom != bottom { @written_at = now }
}

pub fn App.obey(edit self, command: Command, now: Duration) {
  @written_at = now
  match command {
    :help => @transcript.show_answer(help_lines)
    :pause => if @transcript.is_listening() { @pause() } else { @listen() }
    :listen => @listen()
    :up => @transcript.move_up(1)
    :down => @transcript.move_down(1)
    :page_up => @transcript.move_up(@transcript.height)
    :page_down => @transcript.next_page()
    :first => @transcript.move_up(@transcript.rows.size)
  }
}

// A pause is just the cursor resting on text.
fn App.pause(edit self) {
  @transcript.show_answer(["Paused. Press p to resume."])
  if @transcript.is_listening() { @transcript.move_up(1) }
}

fn App.listen(edit self) {
  @transcript.listen()
  @transcript.show_answer(["Listening."])
}
