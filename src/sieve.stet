// Sorts a column's readings, by their positions, into those that make up its trends and its spikes.

// An excursion that's over within this many values is a spike.
pub const widest_spike = 2

// `reading` is a spike's peak, and it may have one other. A dip's `height` is negative.
pub data Spike { reading: Size, height: F64, other: Size? = none }

pub spec fn Spike.has(self, at: Int) -> Bool {
  @reading == at or @other is some(beside) and beside == at
}

// `count` is how many readings there have been.
pub type Sieve {
  pub readonly kept: List<Size> = [],
  pub readonly spikes: List<Spike> = [],
  pub readonly count: Size = 0,
}
  claim every later in 0..@kept.size {
    @kept[later] < @count and every earlier in 0..later { @kept[earlier] < @kept[later] }
  }

  // No reading is lost, so a trend's high or low can only leave out a spike.
  claim every at in 0..@count {
    @kept.has(at) or any spike in @spikes { spike.has(at) }
  }

pub fn Sieve.new() -> Sieve { Sieve {} }

pub spec fn Sieve.is_spike(self, at: Int) -> Bool {
  any spike in @spikes { spike.has(at) }
}

pub fn Sieve.keep_next(edit self) {
  @kept.push(@count)
  @count += 1
}

// Makes a spike of the one or two readings from `first` on. That and `peak` are positions in
// `kept`.
pub fn Sieve.set_aside(edit self, first: Size, peak: Size, height: F64) {
  require first <= peak < @kept.size <= first + 2

  other: Size? = if @kept.size == first + 1 {
    none
  } else {
    @kept[if peak == first { first + 1 } else { first }]
  }

  @spikes.push(Spike { reading: @kept[peak], height, other })
  @kept.truncate(first)
}

// Forgets the readings from this one on, so that they can be sorted again.
pub fn Sieve.rewind(edit self, to: Size) {
  require to <= @count

  @kept.truncate(@kept.partition_point(at => at < to))
  @spikes.retain(spike => min(spike.reading, spike.other else spike.reading) < to)
  @count = to
}

// Returns the first reading of the spike that has this one, or else this one.
pub fn Sieve.start_of(self, at: Size) -> Size {
  spike = @spikes.last_where(each => each.reading == at or each.other == at) else return at
  min(spike.reading, spike.other else at)
}

// Returns the readings from `first` to `last` that aren't in a spike.
pub fn Sieve.between(self, first: Size, last: Size) -> [Size] {
  require first <= last
  claim result.is_sorted()
  claim every at in result { first <= at <= last and at < @count }
  claim every at in first..min(last + 1, @count) { result.has(at) or @is_spike(at) }

  @kept[@kept.partition_point(at => at < first)..@kept.partition_point(at => at <= last)]
}

test "a spike's readings are left out, until they're sorted again" {
  var sieve = Sieve.new()
  for _ in 0..5 { sieve.keep_next() }
  sieve.set_aside(3, peak: 4, height: 9.0)
  sieve.keep_next()
  expect sieve.between(2, 9) == [2, 5]
    and sieve.spikes == [Spike { reading: 4, height: 9.0, other: 3 }]

  sieve.rewind(3)
  sieve.keep_next()
  expect sieve.between(2, 9) == [2, 3] and sieve.spikes == []
}
