// Gives a value that has come to stay at one number a plateau of its own. ../flatline.stet has the
// rule for one that sticks.
import ../flatline
import ../flicker { Flicker }
import ./draft { Draft, fewest_values }
import ./piece { Piece }

// A plateau as it once was. It `was_left` if another piece had begun after it.
type Plateau { piece: Piece, was_left: Bool }

// The equal readings that are the latest, and the plateau as it was before they could bend it.
internal type Repeats { value: F64 = 0.0, count: Size = 0, plateau: Plateau? = none }

internal fn Repeats.new() -> Repeats { Repeats {} }

// Takes the next value, before the draft does.
internal fn Repeats.add(edit self, value: F64, draft: Draft) {
  if value != @value { self = Repeats { value } }
  @count += 1
  if @plateau is none { @plateau = latest_plateau(draft) }
}

internal fn Repeats.forget_plateau(edit self) { @plateau = none }

// Returns the plateau that the values are on, or have left for nothing that's clear yet.
fn latest_plateau(draft: Draft) -> Plateau? {
  index = try draft.pieces.find_last_where(each => each.shape is not :unclear)
  piece = draft.pieces[index]
  if piece.shape is not :level or piece.is_stuck() { return none }
  Plateau { piece, was_left: index < draft.last() }
}

// Returns how many of the draft's values come before the repeats.
fn Repeats.start(self, draft: Draft) -> Size { draft.values_before(draft.reading_count - @count) }

// Returns the lively plateau that the repeats have ended, if they now show that it has stuck.
internal fn Repeats.find_stuck_plateau(edit self, draft: Draft) -> Plateau? {
  if @count < flatline.length { return none }
  (plateau, by) = (try @plateau.take(), try draft.last_scale)
  if draft.after(draft.last_pattern) > plateau.piece.first { return none }
  before = draft.values[..@start(draft)]
  is_news = flatline.is_news(@value, before, plateau.piece.first, by)
    or (plateau.piece.origin is :flicker and @is_beside_flicker(draft, before))
  if is_news { plateau } else { none }
}

// Returns whether a flicker in the values `before` has just stuck at a number that isn't one of its
// own, with no step. However seldom it had changed, that's no chance.
fn Repeats.is_beside_flicker(self, draft: Draft, before: [F64]) -> Bool {
  @count == flatline.length
    and draft.flicker.has(before.last_items(fewest_values))
    and not draft.flicker.has([@value])
    and draft.pieces_from(before.size - 1)
      .all(each => each.first < before.size or not each.begins_with_step())
}

// Makes the repeats a piece of their own after the plateau that stuck, whatever was made of them.
internal fn Repeats.set_apart(self, edit draft: Draft, plateau: Plateau) {
  (first, by) = (@start(draft), draft.last_scale else panic("it took a scale to find the plateau"))
  step = draft.step_at(first)
  draft.drop_pieces_from(if plateau.was_left { first } else { plateau.piece.first })
  if not plateau.was_left { draft.pieces.push(plateau.piece) }
  draft.pieces.push(Piece {
    first,
    shape: :level,
    step,
    origin: :standstill(:stuck),
    mean: @value,
    by,
  })

  if plateau.was_left { draft.reshape(draft.last() - 1, by, is_over: true) }
  draft.flicker = Flicker.new()
  draft.last_scale = draft.graph_scale()
}
