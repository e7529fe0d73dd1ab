// Puts in the way back from a step, where no jump or line showed it. ../way_back.stet has the rule.
import ../scale { Scale }
import ../way_back
import ./draft { Draft }
import ./jumps
import ./piece { Piece }

// How many of the last pieces may have a step that the values come back from.
const remembered_pieces = 6

// Returns where the values came back from a step, if the last step or slope still leaves them
// elsewhere. They may be back where a step began, or on a plateau before that.
internal fn find(draft: Draft) -> Size? {
  earliest = max(draft.pieces.size - remembered_pieces, (draft.last_pattern else 0) + 1)
  if earliest > draft.last() { return none }
  step = earliest + (try draft.pieces[earliest..].find_last_where(each => each.begins_with_step()))
  slope = draft.pieces[step..].find_last_where(each => each.shape is :rise | :fall)
  from = if slope is some(later) {
    draft.end_of(step + later) - 1
  } else {
    draft.pieces[step].first
  }

  (away, by) = (draft.values[from], try draft.last_scale)
  for index in reverse earliest..=step {
    (before, after) = (draft.pieces[index - 1], draft.pieces[index])
    if before.shape is not :level and not after.begins_with_step() { continue }
    home = if before.shape is :level { before.mean } else { draft.values[after.first - 1] }
    chance = if before.is_stuck() { 0.0 } else { 3.0 * before.by.noise }
    is_away = (away - home).abs() > max(chance, (draft.values[after.first] - home).abs() / 8.0)
      and not by.is_rounding(away, home)
      and not draft.flicker.has([away, home])
    if is_away and way_back.find(draft.values[from..], home, by) is some(at) { return from + at }
  }

  none
}

// The way back is a step, unless it shows that the last one was only a spike.
internal fn step_back(edit draft: Draft, first: Size, by: Scale) {
  draft.drop_pieces_from(first)
  (count, since) = (draft.pieces.size, copy draft.values[first..])
  has_spiked_since = draft.readings.count - draft.readings.kept[first - 1] > since.size + 1
  if not has_spiked_since {
    draft.rewind(draft.readings.kept[first])
    if draft.may_be_in_spike() { jumps.remove_spike_before(edit draft, since[0]) }
    draft.keep_all(since)
    if draft.pieces.size < count { return }
  }

  draft.pieces.push(Piece { first, step: :dwarfed })
  draft.next_full_review = 0
  draft.reshape(draft.last() - 1, by, is_over: true)
  draft.reshape(draft.last(), by)
}
