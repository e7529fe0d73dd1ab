// Decides whether a straight piece is level, a slope or neither, and what's told of it.
part of draft

// A piece that isn't plainly anything is left unclear until it has this many values.
internal const patience = 5 * fewest_values

// `is_over` says that the piece will get no more values.
internal fn Draft.reshape(edit self, piece: Size, by: Scale, is_over: Bool = false) {
  line = Line.through(@values_of(piece))
  shape = @shape_of(piece, line, by, is_over)
  @pieces[piece] = Piece { ..@pieces[piece], shape, mean: line.mean, change: line.change(), by }
}

internal fn slope_shape(line: Line, by: Scale, strictness: F64) -> Shape? {
  is_clear = line.change().abs() >= strictness * by.visible
    and line.explained() > strictness * by.evidence_needed(line.error(), line.count)
  if not is_clear { none } else if line.slope() > 0.0 { :rise } else { :fall }
}

fn Draft.shape_of(self, piece: Size, line: Line, by: Scale, is_over: Bool) -> Shape {
  was = @pieces[piece].shape
  is_still_sloping = line.change().abs() >= 0.3 * by.visible
    and was == (if line.slope() > 0.0 { Shape.rise } else { Shape.fall })
  if is_still_sloping or @pieces[piece].origin is :speedup { return was }

  // A short slope has to be plain to see.
  strictness = if line.count < 5.0 and not is_over { 2.0 } else { 1.0 }
  if line.count >= 3.0 and slope_shape(line, by, strictness) is some(shape) { return shape }
  if line.count < F64(if was is :level { fewest_values / 2 } else { fewest_values }) {
    return :unclear
  }

  if not @is_steady(piece, by) { return @unsteady_shape(piece, line, by) }
  if was is :level | :aimless or is_over or @has_settled(line, by) { :level } else { :unclear }
}

fn Draft.is_steady(self, index: Size, by: Scale) -> Bool {
  (piece, values) = (@pieces[index], @values_of(index))
  if piece.shape is :level { return steady.holds(values, by) }

  // Otherwise a slow drift could be told as one steady stretch after another.
  if index > 0 and @pieces[index - 1].shape is :level and not piece.begins_with_step() {
    return values.size >= patience and steady.is_plain_noise(values)
  }

  // A swing or two can pass for noise, so a few values have to be close together as well.
  is_enough = values.size >= 2 * fewest_values or index == 0 or scale.range(values) <= by.speck
  steady.is_narrow(values, by) or (is_enough and steady.is_plain_noise(values))
}

// Shapes a piece that isn't steady, but has no slope that's large enough to see.
fn Draft.unsteady_shape(self, piece: Size, line: Line, by: Scale) -> Shape {
  (was, values) = (@pieces[piece].shape, @values_of(piece))

  // The end of a swing is told along with what follows it, so that can't be left unclear for long,
  // however many of its readings were spikes.
  before = @pieces[..piece].last_where(each => each.shape is not :unclear)?.shape
  (waited, usual_wait) = if before is some(:cycle(_)) {
    (
      @readings.kept[@end_of(piece) - 1] - @readings.kept[@pieces[piece].first] + 1,
      2 * fewest_values,
    )
  } else {
    (values.size, patience)
  }

  if was is :unclear | :level and waited < usual_wait { return :unclear }
  if line.explained() > line.error() {
    return if line.slope() > 0.0 { :rise } else { :fall }
  }

  if was is :aimless { return :aimless }
  if @creeps.any(each => each.may_be_moving(by)) { return :unclear }

  // Noise that only missed being plain by chance will soon be found steady.
  wait = if steady.holds(values, by) { 2 * usual_wait } else { usual_wait }
  if waited >= wait { :aimless } else { :unclear }
}

// Returns whether the last piece, which has no clear slope yet, is really level. It may just be too
// early to tell.
fn Draft.has_settled(self, line: Line, by: Scale) -> Bool {
  if line.count >= F64(5 * fewest_values) and slope_shape(line, by, 0.4) is none { return true }
  if line.count >= F64(scale.window) { return true }
  if slope_shape(line, by, 0.15) is not none { return false }
  if @last() == 0 { return line.count >= F64(2 * fewest_values) }
  if @pieces[@last() - 1].shape is not (:rise | :fall) { return true }

  // After a slope, it has to be plainly flatter than that was.
  before = Line.through(@values_of(@last() - 1).last_items(scale.window))
  doubt = by.noise / line.sum_xx().sqrt()
  line.slope().abs() + 2.0 * doubt <= before.slope().abs() / 2.0
}

// Returns a piece as it should be told. A later one may have taken the values that gave it its
// shape, and left it flat, or too short for a swing.
pub fn Draft.piece_to_tell(self, index: Size) -> Piece {
  (piece, values) = (@pieces[index], @values_of(index))
  if piece.shape is :unclear | :level { return piece }
  if is_flat(values) {
    shape: Shape = if values.size < fewest_values / 2 { :unclear } else { :level }
    return Piece { ..piece, shape, mean: values[0], change: 0.0 }
  }

  is_too_short = piece.shape is :cycle(swing) and F64(values.size) < swing.length() / 2.0
  if is_too_short { Piece { ..piece, shape: :unclear } } else { piece }
}

// Returns whether a piece's trend may take in the values from `from` on, which come before it. A
// level one has to stay steady with them, and they mustn't go against a slope.
pub fn Draft.may_reach_back(self, index: Size, from: Size) -> Bool {
  piece = @piece_to_tell(index)
  if piece.shape is :rise | :fall {
    return scale.setback(@values[from..piece.first], piece.shape is :rise) <= piece.by.visible
  }

  if piece.shape is not :level { return true }
  if piece.origin is :standstill(_) | :flicker { return false }
  start = max(from, piece.first - scale.window)
  end = min(@end_of(index), piece.first + scale.window)
  calm = @values_of(index).first_items(steady.latest_count)
  nearest = @values[start..piece.first].last_items(fewest_values)
  steady.holds(@values[start..end], piece.by) and steady.strays(calm, nearest, piece.by).is_empty()
}
