// Everything that has been said, and the page of it that's on the screen.
//
// The screen never scrolls, since a screen reader would say the moved rows again. New text goes on
// blank rows, and a full page gives way to a fresh one.
import extra/tui

// One screen row of an entry. `offset` is where it begins in the entry's text.
pub data Row { entry: Size, offset: Size, text: Text }

// A character in the transcript, which stays the same when the rows are wrapped again.
pub data Place { entry: Size, offset: Size }

pub type Height = Size where it >= 1

// The page is `rows[top..bottom]`. The user is *reading* if `cursor` is on one of those rows. If
// it's none, she's *listening*, and the terminal's cursor waits on the blank row below them.
pub type Transcript {
  pub readonly entries: List<Text> = [],
  pub readonly rows: List<Row> = [],
  pub readonly top: Size = 0,
  pub readonly bottom: Size = 0,
  pub readonly cursor: Size? = none,
  pub readonly width: Size = 80,
  pub readonly height: Height = 23,
}
  claim @top <= @bottom <= @rows.size and @bottom - @top <= @height
  claim if @cursor is some(row) { @top <= row < @bottom }

pub fn Transcript.new() -> Transcript { Transcript {} }

pub fn Transcript.page(self) -> [Row] { @rows[@top..@bottom] }

pub fn Transcript.is_listening(self) -> Bool { @cursor is none }

// Returns whether she's listening, and has been shown all that there is.
pub fn Transcript.is_up_to_date(self) -> Bool { @is_listening() and @bottom == @rows.size }

// Returns where the cursor is, if it's on text.
pub fn Transcript.place(self) -> Place? {
  row = @rows[try @cursor]
  Place { entry: row.entry, offset: row.offset }
}

fn wrap(entry: Size, text: Str, width: Size) -> List<Row> {
  var rows = List<Row>(), offset: Size = 0
  for runs in tui.wrap([tui.Run { text }], width) {
    line = runs.map(run => run.text).join("")
    rows.push(Row { entry, offset, text: tui.without_line_break(line).trim_end() })
    offset += line.size
  }

  rows
}

pub fn Transcript.has_room_for(self, text: Str) -> Bool {
  @rows.size - @top + wrap(0, text, @width).size <= @height
}

// Adds an entry, which isn't on the screen until `advance` or `show_answer` puts it there.
pub fn Transcript.add(edit self, text: Str) {
  claim @entries == old @entries + [text]
  claim @rows.size >= (old @rows).size and @rows[..(old @rows).size] == old @rows
  claim @top == old @top and @bottom == old @bottom and @cursor == old @cursor

  @rows.append(wrap(@entries.size, text, @width))
  @entries.push(text)
}

// Shows the rows that are waiting, if she's listening. This is the only way in which the page
// changes by itself.
pub fn Transcript.advance(edit self, may_turn_page: Bool) {
  // Nothing moves while she reads.
  claim if old @cursor is not none { identical(self, old self) }
  claim @rows == old @rows and @cursor == old @cursor

  // No row is skipped or shown twice: the page grows, or the next begins where it ended.
  claim (@top == old @top and @bottom >= old @bottom) or (may_turn_page and @top == old @bottom)
  claim if @cursor is none and may_turn_page and old @bottom < @rows.size { @bottom > old @bottom }

  if @cursor is not none { return }
  if @rows.size - @top <= @height {
    @bottom = @rows.size
  } else if may_turn_page and @bottom < @rows.size {
    @top = @bottom
    @bottom = min(@rows.size, @top + @height)
  }
}

// Adds the answer to a key, and shows it at once. The cursor goes to its first row if she was
// reading, or if it takes more than a page.
pub fn Transcript.show_answer(edit self, lines: [Text]) {
  claim @entries == old @entries + lines

  start = if @is_listening() { @bottom } else { @rows.size }
  for line in lines { @add(line) }
  if start >= @rows.size { return }

  if start != @bottom or @rows.size - @top > @height { @top = start }
  @bottom = min(@rows.size, @top + @height)
  @cursor = if @cursor is not none or @bottom < @rows.size { start } else { none }
}

// Puts the cursor on a row, and turns to the page before or after if the row is there.
fn Transcript.move_to(edit self, row: Size) {
  require row < @rows.size

  if row < @top {
    @top = min(row, max(@top - @height, 0))
  } else if row >= @top + @height {
    @top = row
  }

  @bottom = min(@rows.size, @top + @height)
  @cursor = row
}

// Moves the cursor up by this many rows, or to the first.
pub fn Transcript.move_up(edit self, count: Size) {
  row = max((@cursor else @bottom) - count, 0)
  if row < @rows.size { @move_to(row) }
}

// Moves the cursor down by this many rows. From the last row, it goes back to listening.
pub fn Transcript.move_down(edit self, count: Size) {
  row = @cursor else return
  if row == @rows.size - 1 { @listen() } else { @move_to(min(row + count, @rows.size - 1)) }
}

// Moves to the top of the next page. From the last page, it goes back to listening.
pub fn Transcript.next_page(edit self) {
  if @bottom == @rows.size { return @listen() }
  next = @bottom
  (@top, @bottom, @cursor) = (next, min(@rows.size, next + @height), next)
}

pub fn Transcript.go_to(edit self, place: Place) {
  if row_of(@rows, place) is some(row) { @move_to(row) }
}

// Goes to the end, and passes over any rows between.
pub fn Transcript.listen(edit self) {
  if @bottom < @rows.size { (@top, @bottom) = (@rows.size, @rows.size) }
  @cursor = none
}

fn row_of(rows: [Row], place: Place) -> Size? {
  rows.find_last_where(row => (row.entry, row.offset) <= (place.entry, place.offset))
}

// Returns the row of `after` that holds the start of this row of `before`.
fn same_row(before: [Row], row: Size, after: [Row]) -> Size {
  claim result <= after.size

  was = before.get(row) else return after.size
  row_of(after, Place { entry: was.entry, offset: was.offset }) else panic("an entry has no row")
}

// Wraps the text for a new size of page, and keeps the cursor on the same words.
pub fn Transcript.resize(edit self, width: Size, height: Height) {
  claim @entries == old @entries

  if (width, height) == (@width, @height) { return }
  var rows = List<Row>()
  for entry, text in @entries { rows.append(wrap(entry, text, width)) }

  var top = same_row(@rows, @top, rows), bottom = same_row(@rows, @bottom, rows)
  var cursor: Size? = none
  if @cursor is some(was) {
    row = same_row(@rows, was, rows)
    if row >= rows.size { panic("the cursor's text is gone") }
    if not (top <= row < top + height) { top = row }
    (bottom, cursor) = (min(rows.size, top + height), row)
  } else {
    top = max(min(top, bottom), bottom - height)
  }

  (@rows, @top, @bottom, @cursor, @width, @height) = (rows, top, bottom, cursor, width, height)
}
