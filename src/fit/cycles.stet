// Replaces regular swings by one piece, and ends that where they change. ../cycle.stet has the
// rules.
import ../cycle { Cycle }
import ../flicker
import ../scale { Scale }
import ../sieve { widest_spike }
import ./creeps
import ./draft { Draft }
import ./lines
import ./piece { Origin, Piece }

// The shortest run of values that's searched for a cycle.
const shortest_search = 24

// Cycles are costly to find and to follow, so neither is done at every value. Both of these are
// counts of values.
internal type Schedule { searched_at: Size = 0, next_drift_review: Size = 0 }

internal fn Schedule.new() -> Schedule { Schedule {} }

// Tries longer and longer runs of the latest values, and the long ones less often.
internal fn search(edit draft: Draft, edit schedule: Schedule, by: Scale) -> Bool {
  count = draft.values.size
  previous = replace(edit schedule.searched_at, count)
  room = count - draft.after(draft.last_cycle)
  var length = shortest_search
  while room >= shortest_search and length * 2 / 3 < room {
    stride = length / 16
    if count / stride != previous / stride
        and cycle.find(draft.values.last_items(room), min(length, room), by)
          is some((swing, start)) {
      first = count - room + start

      // Among the few numbers of a flicker, a few repeats come by chance.
      is_chance = count - first < flicker.enough and draft.flicker.has(draft.values[first..])

      // Stairs may turn out to be part of a swing, but other steps mustn't hide where they ended.
      hides_stairs = swing.only_pauses and first < draft.after(draft.last_pattern)
      if not (is_chance or hides_stairs or is_creep(draft, swing)) {
        begin_cycle(edit draft, edit schedule, swing, first)
        return true
      }
    }

    length += length / 2
  }

  false
}

// Returns whether what repeats is only the moves of a creep.
fn is_creep(draft: Draft, swing: Cycle) -> Bool {
  creeps.current(draft) is some(moves)
    and (swing.only_pauses or swing.whole_length() <= 2 * moves.longest_wait())
}

// Adds a piece that's a cycle. That was found from `start` on, which may not be where the piece
// begins.
fn push_cycle(edit draft: Draft, edit schedule: Schedule, piece: Piece, swing: Cycle, start: Size) {
  draft.push_pattern(Piece { ..piece, shape: :cycle(swing.from(piece.first - start)) })
  draft.last_cycle = draft.last()
  (draft.next_full_review, schedule.next_drift_review) = (0, 0)
}

// Replaces everything from about `start` on by one cycle.
fn begin_cycle(edit draft: Draft, edit schedule: Schedule, swing: Cycle, start: Size) {
  // A piece that begins just before the cycle is the first part of its first swing, unless it's far
  // from the band.
  earliest = max(start - swing.whole_length() / 2, draft.after(draft.last_cycle))
  var piece = Piece { first: start }
  while draft.pieces.last() is some(last) and last.first >= earliest {
    if last.first <= start {
      if swing.from(last.first - start).is_far_from_any(draft.values[last.first..start]) { break }
      piece = Piece { first: last.first, step: draft.step_at(last.first) }
    }

    _ = draft.pieces.pop()
  }

  push_cycle(edit draft, edit schedule, piece, swing, start)
}

internal fn review(edit draft: Draft, edit schedule: Schedule, swing: Cycle, by: Scale) {
  if draft.values.size < draft.next_full_review { return }
  length = swing.whole_length()
  draft.next_full_review = draft.values.size + length / 16
  first = draft.last_piece().first
  found =
    swing.find_end(draft.values[first..]) else return review_drift(edit draft, edit schedule, swing)
  if found.fate is :in_doubt { return review_drift(edit draft, edit schedule, swing) }
  end = first + found.at
  draft.pieces[draft.last()].ending = if found.fate is :gave_way { :gave_way } else { :plain }

  // A cycle that has shifted, shrunk or changed its pace runs straight on into another.
  from = max(min(end, draft.values.size - 7 * length / 2), first)
  if cycle.find(draft.values[from..], draft.values.size - from, by) is some((next, start)) {
    latest = draft.values.size - 2 * next.whole_length()
    joint = min(max(end, from + start), latest)
    piece = Piece { first: max(joint, first + 1) }
    return push_cycle(edit draft, edit schedule, piece, next, from + start)
  }

  if found.fate is :gave_way and swing.shifted(draft.values[first..]) is some(next) {
    return push_cycle(edit draft, edit schedule, Piece { first: end }, next, first)
  }

  lines.begin(edit draft, Piece { first: end }, by)
}

// Follows the middle of a cycle that's going on, and starts another where that turns.
fn review_drift(edit draft: Draft, edit schedule: Schedule, swing: Cycle) {
  if draft.values.size < schedule.next_drift_review { return }
  schedule.next_drift_review = draft.values.size + swing.whole_length() / 2
  first = draft.last_piece().first
  if swing.is_on_course(draft.values[first..]) { return }
  (turn, next) = swing.find_turn(draft.values[first..]) else {
    draft.pieces[draft.last()].shape = :cycle(swing.refitted(draft.values[first..]))
    return
  }

  origin: Origin = if swing.from(turn).leads_to(next) { :new_rate } else { :fitted }
  push_cycle(edit draft, edit schedule, Piece { first: first + turn, origin }, next, first + turn)
}

// A step that has lasted settles any doubt about a cycle before it, which ended where that began.
internal fn trim_before_step(edit draft: Draft, by: Scale) {
  last = draft.last()
  if last == 0 or not draft.pieces[last].begins_with_step() { return }
  :cycle(swing) = draft.pieces[last - 1].shape else return
  found = swing.find_end(draft.values_of(last - 1)) else return
  end = draft.pieces[last - 1].first + found.at
  if draft.pieces[last].first - end <= widest_spike { return }
  draft.pieces[last - 1].ending = if found.fate is :stopped { :plain } else { :gave_way }
  draft.pieces.insert(last, Piece { first: end })
  draft.reshape(last, by, is_over: true)
}
