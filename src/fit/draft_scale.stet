// Chooses the values that have a say in the scale, which changes are judged by.
part of draft

// A graph is too coarse for some values if a change has to be this many times their noise to show.
// With much less, a random walk would keep being looked at more closely.
const dwarfing = 45.0

// A value that moves again is likely to be as noisy as it was. So a flatline counts as one value
// until there are enough after it to know.
internal fn Draft.graph_scale(self) -> Scale {
  from = min(@graph_from, @values.size - fewest_values)
  for index in reverse 0..@pieces.size {
    (piece, end) = (@pieces[index], @end_of(index))
    if @values.size - end >= scale.short_window or piece.first < from + fewest_values { break }
    if piece.is_stuck() {
      return Scale.of(
        @values[from..piece.first + 1].last_items(scale.window) + @values[end..],
        @resolution,
      )
    }
  }

  Scale.of(@values[from..], @resolution)
}

// Returns the scale to judge the latest values by. If they're moving, and a far larger change
// before them is all that hides it, that change is left off the graph from now on.
internal fn Draft.rescale(edit self) -> Scale {
  by = @graph_scale()
  (piece, values) = (@last_piece(), @last_values())
  may_be_hidden = not piece.shape.is_pattern() and values.size >= fewest_values and @is_faint(by)
  if not may_be_hidden or steady.find_end(values, by) is none { return by }

  // A few small counts often come in clumps by chance.
  if values.size < 2 * fewest_values and scale.range(values) <= 3.0 * @resolution { return by }
  own = Scale.of(values, @resolution)
  if by.visible <= dwarfing * own.noise { return by }
  @graph_from = piece.first
  own
}

// Returns whether the last piece fits on the graph, and has no slope that would show there.
internal fn Draft.is_faint(self, by: Scale) -> Bool {
  @last_values().size <= scale.window and @last_piece().change.abs() < by.visible
}
