// Finds where a flicker ended a standstill, and whether the value is only passing from one number
// to the next. README.md gives the rules.
import ../flicker
import ../scale { Scale }
import ../steady
import ./draft { Draft }

// Where a flicker left a standstill at the number `still`. `calm` is a value that's well before
// that, and so isn't in anything that was made of the flicker.
internal data Onset { reading: Size, still: F64, calm: Size }

// Returns where the flicker that has just become known ended a standstill, if it did. It's at the
// flick that had the longest wait, or the latest of those.
internal fn find(draft: Draft) -> Onset? {
  by = try draft.last_scale
  var found: Onset? = none, longest = -1
  for count in 1..=min(draft.flicker.latest.size, flicker.farthest_onset) {
    reading = draft.reading_count - count

    // A flicker's first flicks may have passed for the last lone spikes of its standstill.
    still = if found is some(later) and has_rested_at(draft, later.still, reading) {
      later.still
    } else {
      standstill_before(draft, reading, by) else continue
    }

    wait = draft.flicker.wait_before(count, still) else continue
    if wait <= longest { continue }
    longest = wait
    found = Onset { reading, still, calm: draft.values_before(reading - flicker.long_wait) }
  }

  found
}

// Returns the number that the value had stood at before this reading, if it had. It takes less to
// have stuck, unless a step has told of the move.
fn standstill_before(draft: Draft, reading: Size, by: Scale) -> F64? {
  latest = draft.pieces[draft.last() - if draft.may_be_in_spike() { 1 } else { 0 }]
  if latest.is_stuck() { return latest.mean }
  if not (flicker.enough <= reading <= draft.readings.count) { return none }
  values = draft.values[draft.values_before(reading - flicker.enough)..draft.values_before(reading)]
  still = try values.last()

  // A lone spike is still among the values if earlier changes dwarf it.
  is_still = values.count(value => value != still) <= steady.most_strays
    and values.all(value => value == still or not by.is_rounding(value, still))
  if is_still { still } else { none }
}

// Returns whether the value was at `still` for a long wait before this reading, but for spikes.
fn has_rested_at(draft: Draft, still: F64, reading: Size) -> Bool {
  values =
    draft.values[draft.values_before(reading - flicker.long_wait)..draft.values_before(reading)]
  reading >= flicker.long_wait and values.all(value => value == still)
}

// A coarse value that moves slowly flickers each time that it passes from one number to the next.
// That's what this flicker is if the value rested at the number before the standstill, and came
// from there with no step. Returns the last value at that number, if so.
internal fn find_passage(draft: Draft, onset: Onset) -> Size? {
  [low, high] = draft.flicker.numbers[..] else return none
  earlier = draft.values[..onset.calm]
  at = try earlier.find_last_where(value => value != onset.still)
  (previous, next) = (earlier[at], if onset.still == low { high } else { low })
  runs = earlier[..at + 1].last_items(scale.window).chunks_by(value => value)
  rest = try runs.find_last_where(run => run[0] == previous and run.size >= flicker.long_wait)
  is_passage = draft.flicker.has([onset.still])
    and ((next - onset.still) - (onset.still - previous)).abs() <= draft.resolution / 2.0
    and runs[rest..].all(run => run[0] == previous or run[0] == onset.still)
    and draft.step_at(at + 1) is none
    and draft.after(draft.last_pattern) <= at
  if is_passage { at } else { none }
}
