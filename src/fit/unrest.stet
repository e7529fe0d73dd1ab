// Watches the readings that have left a plateau, and takes them back into it if they're only noise.
// ../scatter.stet has the rule.
import ../scale { Scale }
import ../scatter { Scatter, Verdict }
import ./draft { Draft }
import ./piece { Piece }

// A plateau that the readings have lately left, and the first reading that did.
internal type Unrest { plateau: Piece, reading: Size, since: Scatter }

// Starts to watch, if the draft ends with a plateau and the next value is far from that.
internal fn Unrest.find(draft: Draft, value: F64) -> Unrest? {
  plateau = draft.last_piece()
  if plateau.shape is not :level or plateau.is_stuck() or draft.is_flick(value) { return none }
  since = try Scatter.after(draft.last_values(), value, try draft.last_scale)
  Unrest { plateau, reading: draft.readings.count, since }
}

internal fn Unrest.add(edit self, value: F64) -> Verdict { @since.add(value) }

// Returns whether a pattern has been made of any of the plateau, or of what came after it.
internal fn Unrest.has_pattern(self, draft: Draft) -> Bool {
  draft.after(draft.last_pattern) > @plateau.first
}

// Returns the values that the draft hasn't been given yet.
internal fn Unrest.held_back(self, draft: Draft) -> [F64] {
  from self

  @since.values[draft.readings.count - @reading..]
}

// Forgets all that was made of the unrest, since it was only noise, and judges by that from now on.
internal fn Unrest.resume_plateau(self, edit draft: Draft) {
  draft.drop_pieces_from(@plateau.first)
  draft.rewind(@reading)
  draft.graph_from = draft.values.size
  draft.keep_all(@since.values)
  by = Scale.of(@since.values, draft.resolution)
  draft.last_scale = by
  draft.pieces.push(Piece { ..@plateau, by })
}
