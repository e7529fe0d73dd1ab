// Judges each value as it arrives. A jump is a step at once, and becomes a spike if the values come
// straight back. NOTES.md gives the rules.
import ../scale { Scale }
import ../sieve { widest_spike }
import ./creeps
import ./draft { Draft, fewest_values }
import ./lines
import ./piece { Piece, Step }

// Call this before the value is kept.
internal fn judge(edit draft: Draft, value: F64) {
  if not draft.may_be_in_spike() {
    remove_spike_from_swing(edit draft, value)
  } else if draft.last_piece().step is some(:dwarfed) {
    test_dwarfed_step(edit draft, value)
  } else {
    remove_spike_before(edit draft, value)
  }

  by = draft.last_scale else return
  step = step_to(draft, value, by) else return

  // In a backlog, the last few values before it haven't been reviewed.
  if draft.last_piece().shape is :level { _ = lines.split_at_calm(edit draft, by) }
  if draft.last_piece().shape is :unclear { draft.reshape(draft.last(), by, is_over: true) }
  draft.pieces.push(Piece { first: draft.values.size, step })
}

// A jump counts as a step at once, as it would look on a graph, until the values come back.
fn step_to(draft: Draft, value: F64, by: Scale) -> Step? {
  if is_next_stair(draft, value) or draft.is_flick(value) { return none }
  if ends_flatline(draft, value) or is_new_jump(draft, value, least_seen(draft, by)) {
    return :seen
  }

  if is_dwarfed_jump(draft, value, by) { :dwarfed } else { none }
}

// Any move from a flatline is a jump, however small it is beside the old noise.
fn ends_flatline(draft: Draft, value: F64) -> Bool {
  draft.last_piece().is_stuck() and value != draft.values[draft.values.size - 1]
}

fn is_next_stair(draft: Draft, value: F64) -> Bool {
  if creeps.current(draft) is some(moves) { return moves.expects(value) }
  draft.last_piece().shape is :stairs(flight) and flight.expects(draft.values, value)
}

// A swing that has drifted far is a small part of its graph. And a small jump among stairs may be
// the first part of a step.
fn least_seen(draft: Draft, by: Scale) -> F64 {
  match draft.last_piece().shape {
    :cycle(swing) if swing.slope() != 0.0 => min(by.jump, swing.height())
    :stairs(flight) => max(by.jump, 0.75 * flight.height.abs())
    else => by.jump
  }
}

fn is_new_jump(draft: Draft, value: F64, least: F64) -> Bool {
  [.., earlier, before] =
    draft.values[..] else return draft.values.size == 1 and (value - draft.values[0]).abs() > least
  move = value - before
  is_steep_slope = (before - earlier) / move >= 1.0 / 3.0
  if move.abs() <= least or is_steep_slope { return false }

  piece = draft.last_piece()
  if piece.shape is :cycle(swing) { return swing.is_left_by(draft.last_values(), value) }

  if not draft.may_be_in_spike() { return true }

  // A spike that's on its way back hasn't jumped again, unless it passes where it began.
  base = draft.values[piece.first - 1]
  (value > base) != (draft.values[piece.first] > base)
}

// Returns whether a jump that's too small to see should be told anyway, if it lasts. It should if
// it doubles or halves the value, give or take the noise, or if it ends a steady stretch or is
// unlike any move of a swing.
fn is_dwarfed_jump(draft: Draft, value: F64, by: Scale) -> Bool {
  shape = draft.last_piece().shape
  if shape is :cycle(swing) {
    if swing.is_jolted_by(draft.last_values(), value) { return true }
    if swing.slope() != 0.0 { return false }
  }

  // A few calm values can make noise look like a leap, which would have stairs told all over again.
  floor = if shape is :stairs(flight) {
    min(8.0 * by.noise, flight.height.abs() / 4.0)
  } else {
    0.0
  }

  if not is_new_jump(draft, value, max(by.leap, floor)) { return false }
  before = draft.values[draft.values.size - 1]

  // A few values may be calm by chance, and then `leap` allows too little for the noise.
  smaller = min(value.abs(), before.abs())
  is_twofold = (value - before).abs() + max(by.leap / 2.0, smaller / 20.0) >= smaller

  // The way back from a few stray values isn't a jump.
  lately = draft.values.last_items(draft.last_values().size.clamp(widest_spike + 1, fewest_values))
  is_new =
    lately.all(each => (value - each).abs() > by.leap / 2.0 and not by.is_slight(each, value))
  is_new and (is_twofold or shape is :level | :stairs(_))
}

// A dwarfed step is forgotten unless the next values stay near where it landed.
fn test_dwarfed_step(edit draft: Draft, value: F64) {
  first = draft.last_piece().first
  height = draft.values[first] - draft.values[first - 1]
  if (value - draft.values[first]).abs() <= height.abs() / 2.0 { return }
  _ = draft.pieces.pop()
  if not draft.last_piece().shape.is_pattern() { draft.pieces.push(Piece { first }) }
}

// If `value` is most of the way back to where the last step began, that step was a spike.
internal fn remove_spike_before(edit draft: Draft, value: F64) {
  first = draft.last_piece().first

  // With a spike of its own inside it, it has lasted too long.
  if draft.readings.count - draft.readings.kept[first] > widest_spike { return }
  (_, height) = draft.peak_from(first)
  offset = value - draft.values[first - 1]
  leeway = if draft.pieces[draft.last() - 1].is_stuck() { 0.0 } else { height.abs() / 3.0 }
  if offset.abs() > leeway { return }

  // Any spikes just before it would then have come back to `value` too.
  spikes = draft.readings.spikes[..]
  just_before =
    spikes[spikes.partition_point(each => each.reading < draft.readings.kept[first - 1])..]
  if just_before.any(each => offset / each.height > 1.0 / 3.0) { return }
  draft.set_spike_aside(first)
  _ = draft.pieces.pop()
}

// A spike that was left in a swing could pass for one of its beats, and hide that it has stopped.
// But a string of them is a faster swing.
fn remove_spike_from_swing(edit draft: Draft, value: F64) {
  :cycle(swing) = draft.last_piece().shape else return
  if draft.readings.spikes.last() is some(spike)
      and draft.readings.count - spike.reading < fewest_values {
    return
  }

  for width in 1..=widest_spike {
    if swing.has_spiked(draft.last_values(), width, value) {
      return draft.set_spike_aside(draft.values.size - width)
    }
  }
}
