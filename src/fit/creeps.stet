// Makes one slope of a value that moves now and then, and ends that at its last move.
// ../creep.stet has the rule.
import ../creep { Creep }
import ../scale { Scale }
import ./draft { Draft, fewest_values }
import ./lines
import ./piece { Piece, Shape }

fn slope_of(moves: Creep) -> Shape {
  if moves.is_up { :rise } else { :fall }
}

// Call this before the value is kept.
internal fn watch(edit draft: Draft, value: F64) {
  by = draft.last_scale else return
  for edit each in draft.creeps { each.add(value, draft.readings.count, by) }
}

// Returns the moves of the last piece, if that's a slope that creeps.
internal fn current(draft: Draft) -> read Creep? {
  piece = draft.last_piece()
  if piece.ending is not :last_move(_) { return none }
  draft.creeps.first_where(each => piece.shape == slope_of(each))
}

// Even in a backlog, creeps are followed or looked for at every value. One that has stopped ends at
// its last move, and one that no longer stands still is left to the lines.
internal fn follow(edit draft: Draft) {
  by = draft.last_scale else return
  if current(draft) is some(moves) and draft.last_piece().ending is :last_move(at) {
    if moves.goes_on() {
      if moves.has_just_moved() {
        draft.pieces[draft.last()].ending =
          :last_move(draft.values_before(moves.milestones().last_move))
      }

      return
    }

    if moves.is_still() and at + 1 < draft.values.size {
      lines.begin(edit draft, Piece { first: at + 1 }, by)
    } else {
      draft.pieces[draft.last()].ending = :plain
    }
  }

  if draft.creeps.first_where(each => each.has_just_moved() and each.is_sure()) is some(moves) {
    begin(edit draft, copy moves, by)
  }
}

// A slow creep begins as soon as lines show it, or they'd take that back at the next wait. One that
// has only paused needn't wait for them.
internal fn find_slow(edit draft: Draft, by: Scale) {
  moves = draft.creeps.first_where(each => each.is_slow() and each.goes_on()) else return
  is_shown = draft.pieces_from(draft.values_before(moves.milestones().last_move) - 1)
    .any(each => each.shape is :aimless or each.shape == slope_of(moves))
  if is_shown or moves.has_kept_on() { begin(edit draft, copy moves, by) }
}

// Makes one slope of the values since a creep's first move, unless that was in or out of a pattern.
fn begin(edit draft: Draft, moves: Creep, by: Scale) {
  (milestones, shape) = (moves.milestones(), slope_of(moves))
  first = draft.values_before(milestones.first_move)
  since = draft.pieces_from(first)
  if draft.after(draft.last_pattern) >= first or since.any(each => each.origin is :speedup) {
    return
  }

  is_slope =
    since.all(each => each.shape == shape and not (each.begins_with_step() and each.first >= first))
  if is_slope and not moves.defies_lines() { return }

  // It takes in the readings before its first move, unless they're a plateau.
  draft.drop_pieces_from(first)
  before = draft.last_piece()
  is_plateau = before.shape is :level and first - before.first >= fewest_values
  if before.shape != shape
      and (is_plateau or before.first < draft.values_before(milestones.start)) {
    draft.pieces.push(Piece { first })
    draft.reshape(draft.last() - 1, by, is_over: true)
  }

  piece = draft.last_piece()
  draft.pieces[draft.last()] = Piece {
    ..piece,
    shape,
    origin: if piece.is_stuck() { :fitted } else { piece.origin },
    ending: if moves.defies_lines() {
      :last_move(draft.values_before(milestones.last_move))
    } else {
      :plain
    },
    change: draft.values[draft.values.size - 1] - draft.values[piece.first],
    by,
  }
}
