// Puts a flicker into the draft once it's known for noise. ../flicker.stet has the rule for that.
//
// One that ended a standstill is set apart from it, or else is part of a slope. Any other is merged
// into a plateau. standstills.stet has how it ends.
import ../flicker { Finding }
import ../line { Line }
import ../scale { Scale }
import ../steady
import ./draft { Draft }
import ./onset { Onset }
import ./piece { Piece, Shape }

// Takes note of the latest reading. Returns whether that showed a flicker, for which the latest
// readings have been sorted again.
internal fn follow(edit draft: Draft, value: F64) -> Bool {
  match draft.flicker.add(value, draft.reading_count - 1, draft.last_scale) {
    some(:found(finding)) => return place(edit draft, finding)
    some(:died) => leave_off_graph(edit draft)
    none => {}
  }

  false
}

// Finds a place in the story for a flicker that's now known. Returns false if it had one already.
fn place(edit draft: Draft, finding: Finding) -> Bool {
  if onset.find(draft) is some(start) and is_news(draft, start, finding) {
    match onset.find_passage(draft, start) {
      some(from) => merge_into_slope(edit draft, from, start)
      none => set_apart_from_standstill(edit draft, start)
    }

    return true
  }

  first = first_free_value(draft, finding.first)
  is_mistaken = first < draft.values.size and is_mistaken_from(draft, first)
  if is_mistaken { merge_into_plateau(edit draft, first) }
  is_mistaken
}

// An onset isn't news if the story still has an earlier flicker or a pattern going on there.
fn is_news(draft: Draft, start: Onset, finding: Finding) -> Bool {
  is_old = (finding.earlier_flick is some(flick) and goes_on_to(draft, flick, start.calm))
    or draft.pieces_from(start.calm)[0].shape.is_pattern()
  not is_old and not is_narrow(draft)
}

// Makes a plateau of a flicker, which stands apart from the standstill before it. A step to it
// stands only if it's to one side of that.
fn set_apart_from_standstill(edit draft: Draft, start: Onset) {
  first = draft.values_before(start.reading)
  is_beside =
    not (scale.lowest(draft.flicker.numbers) <= start.still <= scale.highest(draft.flicker.numbers))
  step = if is_beside { draft.step_at(first) } else { none }
  draft.drop_pieces_from(start.calm + 1)
  by = sort_again(edit draft, draft.readings.start_of(start.reading))
  mean = Line.through(draft.values[first..]).mean
  draft.pieces.push(Piece { first, shape: :level, step, origin: :flicker, mean, by })
  draft.reshape(draft.last() - 1, draft.pieces[draft.last() - 1].by, is_over: true)
}

// Makes one slope of the piece that has the value at `from`, the standstill and the flicker.
fn merge_into_slope(edit draft: Draft, from: Size, start: Onset) {
  shape: Shape = if start.still > draft.values[from] { :rise } else { :fall }
  draft.drop_pieces_from(from + 1)
  by = sort_again(edit draft, draft.readings.start_of(start.reading))
  change = Line.through(draft.last_values()).change()
  edit piece = draft.pieces[draft.last()]
  piece = Piece { ..piece, shape, ending: :plain, change, by }
  if piece.origin is :standstill(_) | :flicker { piece.origin = :fitted }
}

// The values from this one on are only noise. They're a plateau, in place of whatever was made of
// them.
fn merge_into_plateau(edit draft: Draft, first: Size) {
  step = draft.step_at(first)
  draft.drop_pieces_from(first)
  by = sort_again(edit draft, draft.readings.kept[first])
  is_same_plateau = step is none
    and draft.pieces.last() is some(before)
    and before.shape is :level
    and not before.is_stuck()
    and steady.holds(draft.last_values(), by)
  if not is_same_plateau { draft.pieces.push(Piece { first, shape: :level, step }) }
  draft.reshape(draft.last(), by)
}

// Returns the first value from this reading on that a flicker may take over. That's after any value
// that stuck or any earlier pattern, and leaves the start of any plateau that's marked.
fn first_free_value(draft: Draft, reading: Size) -> Size {
  start = draft.values_before(reading)
  for index in reverse 0..draft.pieces.size {
    (piece, end) = (draft.pieces[index], draft.end_of(index))
    if end <= start { break }
    if piece.is_stuck() or (piece.shape.is_pattern() and piece.first < start) { return end }
    if piece.is_marked() { return max(start, piece.first + 1) }
  }

  start
}

// Returns whether a flicker from this value on has been taken for anything else. One that's part of
// a longer trend, and has shown no jump, is left to that. So is any that's on a slope.
fn is_mistaken_from(draft: Draft, first: Size) -> Bool {
  since = draft.pieces_from(first)
  is_whole = since[0].first == first
  if not is_whole and since[0].shape is :rise | :fall { return false }
  draft.reading_count - draft.readings.kept[first] > draft.values.size - first
    or since[1..].any(each => each.begins_with_step() or each.shape.is_pattern())
    or (is_whole and since.any(each => each.shape is not :level))
}

// Sorts the readings from this one on again, once their pieces have been dropped. Only one that's
// far from the flicker is a spike. Returns the scale that they give.
fn sort_again(edit draft: Draft, reading: Size) -> Scale {
  draft.last_pattern = draft.pieces.find_last_where(each => each.shape.is_pattern())
  draft.last_cycle = draft.pieces.find_last_where(each => each.shape is :cycle(_))
  draft.next_full_review = 0
  draft.rewind(reading)
  draft.graph_from = min(draft.graph_from, draft.values.size)
  (latest, numbers) = (
    copy draft.flicker.latest.last_items(draft.reading_count - reading),
    copy draft.flicker.numbers,
  )
  for part in latest.chunks_by(value => numbers.has(value)) {
    draft.keep_all(part)
    is_far = not steady.strays(numbers, part, Scale { resolution: draft.resolution }).is_empty()
    if is_far { draft.set_spike_aside(draft.values.size - part.size) }
  }

  by = draft.graph_scale()
  draft.last_scale = by
  by
}

// A flicker that has died no longer counts as noise, so a lone flick is a spike again.
fn leave_off_graph(edit draft: Draft) {
  draft.graph_from = max(draft.graph_from, draft.values.size - flicker.enough)
  draft.last_scale = draft.graph_scale()
}

// Returns whether the story has a flicker going on from the reading `flick` as far as this value.
internal fn goes_on_to(draft: Draft, flick: Size, at: Size) -> Bool {
  draft.pieces_from(draft.values_before(flick))[1..].all(each => {
    each.first > at or (each.shape is :level | :unclear | :aimless and not each.begins_with_step())
  })
}

// Returns whether the last flicker is too narrow to matter. This goes by the whole graph, even if
// the scale has since left some of it off.
internal fn is_narrow(draft: Draft) -> Bool {
  steady.is_narrow(draft.flicker.numbers, Scale.of(draft.values, draft.resolution))
}

// Until a flicker's own plateau is as long as it took to know it, a shape in that may be chance.
internal fn is_young(draft: Draft) -> Bool {
  values = draft.last_values()
  draft.last_piece().origin is :flicker
    and values.size < flicker.enough
    and draft.flicker.has(values)
}
