// Gives a value that has come to stay at one number a plateau of its own. It may have stuck, by the
// rule in ../flatline.stet, or a flicker may have given way to it.
import ../flatline
import ../flicker { Flicker }
import ../scale { Scale }
import ./draft { Draft, fewest_values, is_flat }
import ./flickers
import ./piece { Piece, Standstill, Step }

fn standstill(first: Size, step: Step?, cause: Standstill, number: F64, by: Scale) -> Piece {
  Piece { first, shape: :level, step, origin: :standstill(cause), mean: number, by }
}

// A plateau as it once was. It `was_left` if another piece had begun after it.
type Plateau { piece: Piece, was_left: Bool }

// The equal readings that are the latest, and the plateau as it was before they could bend it.
internal type Repeats { value: F64 = 0.0, count: Size = 0, plateau: Plateau? = none }

internal fn Repeats.new() -> Repeats { Repeats {} }

// Takes the next value, before the draft does.
internal fn Repeats.add(edit self, value: F64, draft: Draft) {
  if value != @value { self = Repeats { value } }
  @count += 1
  if @plateau is none { @plateau = latest_plateau(draft) }
}

internal fn Repeats.forget_plateau(edit self) { @plateau = none }

// Returns the plateau that the values are on, or have left for nothing that's clear yet.
fn latest_plateau(draft: Draft) -> Plateau? {
  index = try draft.pieces.find_last_where(each => each.shape is not :unclear)
  piece = draft.pieces[index]
  if piece.shape is not :level or piece.is_stuck() { return none }
  Plateau { piece, was_left: index < draft.last() }
}

// Returns how many of the draft's values come before the repeats.
fn Repeats.start(self, draft: Draft) -> Size { draft.values_before(draft.reading_count - @count) }

// Returns the lively plateau that the repeats have ended, if they now show that it has stuck.
internal fn Repeats.find_stuck_plateau(edit self, draft: Draft) -> Plateau? {
  if @count < flatline.length { return none }
  (plateau, by) = (try @plateau.take(), try draft.last_scale)
  if draft.after(draft.last_pattern) > plateau.piece.first { return none }
  before = draft.values[..@start(draft)]
  is_news = flatline.is_news(@value, before, plateau.piece.first, by)
    or (plateau.piece.origin is :flicker and @is_beside_flicker(draft, before))
  if is_news { plateau } else { none }
}

// Returns whether a flicker in the values `before` has just stuck at a number that isn't one of its
// own, with no step. However seldom it had changed, that's no chance.
fn Repeats.is_beside_flicker(self, draft: Draft, before: [F64]) -> Bool {
  @count == flatline.length
    and draft.flicker.has(before.last_items(fewest_values))
    and not draft.flicker.has([@value])
    and draft.pieces_from(before.size - 1)
      .all(each => each.first < before.size or not each.begins_with_step())
}

// Makes the repeats a piece of their own after the plateau that stuck, whatever was made of them.
internal fn Repeats.set_apart(self, edit draft: Draft, plateau: Plateau) {
  (first, by) = (@start(draft), draft.last_scale else panic("it took a scale to find the plateau"))
  step = draft.step_at(first)
  draft.drop_pieces_from(if plateau.was_left { first } else { plateau.piece.first })
  if not plateau.was_left { draft.pieces.push(plateau.piece) }
  draft.pieces.push(standstill(first, step, :stuck, @value, by))
  if plateau.was_left { draft.reshape(draft.last() - 1, by, is_over: true) }
  draft.flicker = Flicker.new()
  draft.last_scale = draft.graph_scale()
}

// If the last flicker has given way to one number, that's a plateau of its own. A pattern or a
// longer slope may only have paused, so it's left to end by its own rule.
internal fn end_flicker(edit draft: Draft) {
  flick = draft.flicker.last_flick else return
  latest = draft.values.last_items(flicker.enough)
  if latest.size < flicker.enough or not is_flat(latest) or not draft.flicker.is_quiet() { return }
  if draft.last_piece().shape.is_pattern() { return }
  still = latest[0]
  first = max(
    1 + (draft.values.find_last_where(value => value != still) else -1),
    draft.after(draft.last_pattern),
  )
  is_news = first > 0
    and flickers.goes_on_to(draft, flick, first - 1)
    and not (outgrows_flicker(draft) or flickers.is_narrow(draft))
  draft.flicker.note_end()
  if not is_news { return }

  (step, was_apart) = (draft.step_at(first), draft.last_piece().first >= first)
  draft.drop_pieces_from(first)
  (before, by) = (draft.last(), draft.graph_scale())
  draft.pieces.push(standstill(first, step, :after_flicker, still, by))

  // The standstill may have tilted the line through the flicker, or kept it from being steady.
  if not was_apart and draft.pieces[before].shape is :unclear | :rise | :fall {
    draft.pieces[before].shape = :level
    draft.reshape(before, draft.pieces[before].by, is_over: true)
  }
}

// Returns whether the last piece is a slope that goes farther than the last flicker could take it.
fn outgrows_flicker(draft: Draft) -> Bool {
  draft.last_piece().shape is :rise | :fall
    and scale.range(draft.last_values()) > scale.range(draft.flicker.numbers)
}
