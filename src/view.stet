// What the screen shows, and what each key does. The screen is plain text, with no borders, colors
// or status line for a screen reader to stumble on.
import extra/term_ui as ui
import extra/tui
import ./app { App, Command }

// A plain space looks like a blank cell, so it would be sent as a cursor movement. Screen readers
// that listen to the output would then run the words together.
const text_style = tui.Style { bold: true }

table command_for(key: tui.Key) -> Command? {
  :char('s')               => :ask(:summary)
  :char('c')               => :ask(:catch_up)
  :tab                     => :ask(:next_column)
  :char('d') or :enter     => :ask(:detail)
  :char('r')               => :ask(:readings)
  :char('w')               => :ask(:whole_story)
  :char('g')               => :ask(:comparison)
  :backspace               => :back
  :char('h') or :char('?') => :help
  :char('p')               => :pause
  :end or :escape          => :listen
  :up or :char('k')        => :up
  :down or :char('j')      => :down
  :page_up or :char('b')   => :page_up
  :page_down or :char(' ') => :page_down
  :home                    => :first
  else                     => none
}

fn handle_key(edit app: App, event: tui.Event) -> Bool {
  match event {
    :key(:tab, :shift) => app.obey(:ask(:previous_column), ui.elapsed())
    // Caps Lock is a screen reader's own key, so it's easily left on.
    :key(:char('q' | 'Q'), :plain) => ui.quit()
    :key(key, :plain) => {
      lower: tui.Key = if key is :char(letter) { :char(letter.lower_ascii()) } else { key }
      app.obey(command_for(lower) else return false, ui.elapsed())
    }
    else => return false
  }

  true
}

fn draw(app: App, edit frame: tui.Frame) {
  transcript = app.transcript
  for index, row in transcript.page() { frame.put(0, index, row.text, text_style) }
  if not transcript.is_listening() and transcript.bottom < transcript.rows.size {
    frame.put(0, transcript.height, "Press Space for more.", text_style)
  }

  frame.cursor = (0, (transcript.cursor else transcript.bottom) - transcript.top)
}

// This runs again after every key or timer. `is_tick` says that it's time to look for news, and
// the result is true if the bell should ring.
pub fn show(edit app: App, is_tick: Bool) -> Bool {
  var should_ring = false
  ui.with_size((columns, rows) => {
    // The last row is kept free, for the cursor to wait on.
    if columns > 0 { app.resize(columns, max(rows - 1, 1)) }

    top = app.transcript.top
    ui.intercept_keys(event => handle_key(edit app, event))
    if is_tick { should_ring = app.tick(ui.elapsed()) }

    // If only the cells that differ were sent, a screen reader would say pieces of words.
    if app.transcript.top != top { ui.repaint() }
    ui.canvas((edit frame) => draw(app, edit frame))
  })

  should_ring
}
