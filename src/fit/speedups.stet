// Splits a slope where it gets far faster. ../speedup.stet has the rule.
import ../scale { Scale }
import ../speedup
import ./draft { Draft }
import ./piece { Piece }

// How many of the last pieces may yet be revised by fitting lines.
const revised_pieces = 3

// Starts a piece where a slope got far faster, in place of any that were made of it since.
internal fn split(edit draft: Draft, by: Scale) {
  start = start_of_slope(draft) else return
  slope = draft.pieces[start]
  if draft.last() - revised_pieces >= start {
    draft.pieces[draft.last() - revised_pieces].slope_start = start
  }

  // With no step between them, a slope begins at the last value of the trend before it.
  from = if slope.begins_with_step() { slope.first } else { max(slope.first - 1, 0) }
  corner = speedup.find(draft.values[from..], slope.shape is :rise, by.resolution) else return
  first = from + corner + 1
  draft.drop_pieces_from(first)
  draft.pieces.push(Piece { first, shape: slope.shape, origin: :speedup })
  draft.next_full_review = 0
  draft.reshape(draft.last(), by)
}

// Returns the first piece of the rise or the fall that the values end with, if they do.
fn start_of_slope(draft: Draft) -> Size? {
  var found: Size? = none
  for index in reverse 0..draft.pieces.size {
    piece = draft.pieces[index]
    if piece.shape is not :unclear {
      is_same = found is some(later) and piece.shape == draft.pieces[later].shape
      if not is_same and (found is not none or piece.shape is not (:rise | :fall)) { break }
      found = index

      // A long slope may have thousands of pieces.
      is_settled = index + revised_pieces <= draft.last()
      if is_settled
          and piece.slope_start is some(start)
          and draft.pieces[start].shape == piece.shape {
        return start
      }
    }

    if piece.begins_with_step() or piece.origin is :speedup { break }
  }

  found
}
