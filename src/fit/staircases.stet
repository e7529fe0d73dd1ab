// Replaces even steps by one piece, and ends that where they stop. ../stairs.stet has the rule.
import ../stairs { Stairs }
import ./draft { Draft }
import ./lines
import ./piece { Piece, Step }

// Even in a backlog, stairs are followed or looked for at every value.
internal fn follow(edit draft: Draft) {
  by = draft.last_scale else return
  match draft.last_piece().shape {
    :cycle(_) => {}
    :stairs(was) => {
      var flight = was
      found = flight.follow(draft.values)
      draft.pieces[draft.last()].shape = :stairs(flight)
      end = found else return
      step: Step? = if end.is_step { :dwarfed } else { none }
      lines.begin(edit draft, Piece { first: end.at, step }, by)
    }
    else => if stairs.find(draft.values, draft.after(draft.last_pattern), by)
        is some((flight, start)) {
      begin(edit draft, flight, start)
    }
  }
}

// Replaces everything from `start` on by stairs.
fn begin(edit draft: Draft, flight: Stairs, start: Size) {
  step = draft.step_at(start)
  draft.drop_pieces_from(start)
  draft.push_pattern(Piece { first: start, shape: :stairs(flight), step })
}
