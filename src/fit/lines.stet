// Divides values that are no pattern into straight pieces. It looks for a turn in the last piece,
// and moves or removes the joint before that while it's recent.
import ../line { Cut, Line }
import ../scale { Scale }
import ../steady
import ./draft { Draft, fewest_values, patience, slope_shape }
import ./piece { Piece, Step }

// Once a piece has this many values, where it begins is settled.
const settling_values = 24

// Starts a piece where a pattern ended, and finds any turns in the values since.
internal fn begin(edit draft: Draft, piece: Piece, by: Scale) {
  draft.pieces.push(piece)
  draft.next_full_review = 0
  while split_last(edit draft, draft.last_piece().first, by) {}
}

internal fn review(edit draft: Draft, by: Scale) {
  first = draft.last_piece().first
  length = draft.values.size - first

  // A long piece is checked at its end each time, and as a whole only when it's grown enough.
  if length > scale.window {
    if split_last(edit draft, draft.values.size - scale.window, by)
        or split_at_calm(edit draft, by) {
      return
    }

    if draft.values.size < draft.next_full_review { return }
    draft.next_full_review = draft.values.size + length / 16
  } else if has_free_joint(draft, draft.last()) {
    review_last_joint(edit draft, by)
  }

  if split_last(edit draft, draft.last_piece().first, by) or split_at_calm(edit draft, by) {
    return
  }

  draft.reshape(draft.last(), by)
}

// Looks for a turn in the values after `from`, and starts a new piece there if there is one.
fn split_last(edit draft: Draft, from: Size, by: Scale) -> Bool {
  values = draft.values[from..]
  if values.size < 4 { return false }
  cut = Cut.best(values, by.step_cost())

  // If a level piece seems to have tilted, it's likelier that something began at its end.
  is_tilting =
    draft.last_piece().shape is :level and slope_shape(Line.through(values), by, 1.0) is not none
  if not is_worthwhile(cut, values, by, if is_tilting { 0.5 } else { 1.0 }) { return false }

  // Both parts start from the old shape, so that a slope which only changes pace keeps it.
  was = draft.last_piece().shape
  draft.pieces.push(Piece {
    first: from + cut.at,
    shape: if was is :level | :aimless { :unclear } else { was },
  })

  draft.next_full_review = 0
  draft.pieces[draft.last()].step = step_into(draft, draft.last(), cut, by)

  // Until this turn was found, it pulled on the joint before it.
  if has_free_joint(draft, draft.last() - 1) { move_joint(edit draft, draft.last() - 1, by) }
  draft.reshape(draft.last() - 1, by, is_over: true)
  draft.reshape(draft.last(), by)
  true
}

// Returns whether two lines are better than one. `strictness` is 1 to make a cut, and less to keep
// one.
fn is_worthwhile(cut: Cut, values: [F64], by: Scale, strictness: F64) -> Bool {
  gain = Line.through(values).error() - cut.cost(by.step_cost())
  gain > strictness * by.evidence_needed(cut.error(), F64(values.size))
    and cut.divergence() >= strictness * by.visible
}

// Starts a new piece where the values stop or start being steady, even with no turn to be seen.
// What was said of the last piece then stays true.
internal fn split_at_calm(edit draft: Draft, by: Scale) -> Bool {
  (piece, values) = (draft.last_piece(), draft.last_values())
  found = match piece.shape {
    :level => steady.find_end(values, by)
    :aimless => steady.find_start(values, patience)
    :rise | :fall if draft.is_faint(by) => steady.find_start(values, patience)
    else => none
  }

  draft.pieces.push(Piece { first: piece.first + (found else return false) })
  draft.next_full_review = 0
  draft.reshape(draft.last() - 1, by, is_over: true)
  draft.reshape(draft.last(), by)
  true
}

// A joint is free to move while the piece after it is short, unless it's where a pattern or a creep
// ended, where a slope got faster, where a flicker began or ended, or at either end of a flatline.
fn has_free_joint(draft: Draft, piece: Size) -> Bool {
  piece > 0
    and draft.values_of(piece).size <= settling_values
    and not draft.pieces[piece - 1].shape.is_pattern()
    and draft.pieces[piece - 1].ending is not :last_move(_)
    and not draft.pieces[piece - 1].is_stuck()
    and draft.pieces[piece].origin is :fitted | :new_rate
}

// Returns where the values begin that have a say in where a piece starts.
fn start_of_context(draft: Draft, piece: Size) -> Size {
  max(draft.pieces[piece - 1].first, draft.pieces[piece].first - scale.window)
}

// Moves the start of the last piece to where it now fits best, or removes it.
fn review_last_joint(edit draft: Draft, by: Scale) {
  last = draft.last()
  from = start_of_context(draft, last)
  current = Cut.of(draft.values[from..], draft.pieces[last].first - from)
  draft.pieces[last].step = step_into(draft, last, current, by)
  if draft.pieces[last].begins_with_step()
      or is_worthwhile(current, draft.values[from..], by, 0.25) {
    move_joint(edit draft, last, by)
  } else if not would_unsettle(draft, last - 1, draft.values.size, steady.most_strays, by) {
    _ = draft.pieces.pop()
  }
}

fn move_joint(edit draft: Draft, piece: Size, by: Scale) {
  if draft.pieces[piece].begins_with_step() { return }
  (from, joint, end) =
    (start_of_context(draft, piece), draft.pieces[piece].first, draft.end_of(piece))
  best = Cut.best(draft.values[from..end], by.step_cost())

  // A far better cut is a second turn, which is left for `split_last` to find.
  distance = (from + best.at - joint).abs()
  if distance == 0 or distance > max((end - joint) / 2, 3) { return }
  if would_unsettle(draft, piece - 1, from + best.at, most_strays: 0, by) { return }
  draft.pieces[piece].first = from + best.at
  draft.pieces[piece].step = step_into(draft, piece, best, by)
  if joint - from <= scale.window / 2 { draft.reshape(piece - 1, by, is_over: true) }
}

// Returns whether a level piece would no longer be steady if it ended at `end`, or a slope would
// turn back.
fn would_unsettle(draft: Draft, piece: Size, end: Size, most_strays: Size, by: Scale) -> Bool {
  shape = draft.pieces[piece].shape
  if shape is :rise | :fall {
    return scale.setback(draft.values[min(draft.end_of(piece), end) - 1..end], shape is :rise)
      > by.visible
  }

  if shape is not :level { return false }

  // Its last few values may already be the start of a movement, which would widen its band.
  own = draft.values_of(piece)
  calm = own.first_items(max(own.size - 3, fewest_values / 2)).last_items(steady.latest_count)
  added = draft.values[min(draft.end_of(piece), end)..end]
  steady.strays(calm, added, by).size > most_strays
    or not steady.holds(draft.values[draft.pieces[piece].first..end].last_items(scale.window), by)
}

// Returns the step that a piece begins with, if any, given that it's the second line of `cut`. Both
// the lines and the two readings themselves have to show one.
fn step_into(draft: Draft, index: Size, cut: Cut, by: Scale) -> Step? {
  piece = draft.pieces[index]
  if piece.step is some(:dwarfed) { return :dwarfed }
  if draft.flicker.has(draft.values[piece.first - 1..piece.first + 1]) { return none }
  change = draft.values[piece.first] - draft.values[piece.first - 1]
  height = if (change > 0.0) == (cut.gap() > 0.0) {
    min(change.abs(), cut.gap().abs())
  } else {
    0.0
  }

  steepest = max(cut.left.slope().abs(), cut.right.slope().abs())
  needed = max(by.visible, 3.0 * steepest)
  if piece.begins_with_step() {
    return if height > needed / 2.0 { :seen } else { none }
  }

  // One of several moves in the same direction is part of a slope.
  is_alone = draft.values.get(piece.first + 1) is some(next)
    and (next - draft.values[piece.first]) / change < 0.5
  if is_alone and height > needed and cut.strain() > 2.0 * by.step_cost() { :seen } else { none }
}
