// The things that a story is made of, and how a story differs from what has been told.

pub table Kind   | is_trend: Bool | noun: Str                     | plural: Str {
  level          | true           | "steady stretch"              | "steady stretches"
  aimless        | true           | "stretch with no clear trend" | "stretches with no clear trend"
  rise           | true           | "rise"                        | "rises"
  fall           | true           | "fall"                        | "falls"
  faster_rise    | true           | "faster rise"                 | "faster rises"
  faster_fall    | true           | "faster fall"                 | "faster falls"
  cycle          | true           | "regular swing"               | "regular swings"
  climbing_cycle | true           | "climbing swing"              | "climbing swings"
  falling_cycle  | true           | "falling swing"               | "falling swings"
  stairs_up      | true           | "climb in steps"              | "climbs in steps"
  stairs_down    | true           | "fall in steps"               | "falls in steps"
  step_up        | false          | "step up"                     | "steps up"
  step_down      | false          | "step down"                   | "steps down"
  spike          | false          | "lone spike"                  | "lone spikes"
  dip            | false          | "lone dip"                    | "lone dips"
  spike_run      | false          | "run of regular spikes"       | "runs of regular spikes"
  spike_run_end  | false          | "end of the spikes"           | "ends of the spikes"
  dip_run        | false          | "run of regular dips"         | "runs of regular dips"
  dip_run_end    | false          | "end of the dips"             | "ends of the dips"
}

pub fn Kind.is_rise(self) -> Bool { self is :rise | :faster_rise }

pub fn Kind.is_slope(self) -> Bool { self is :rise | :faster_rise | :fall | :faster_fall }

pub fn Kind.is_cycle(self) -> Bool { self is :cycle | :climbing_cycle | :falling_cycle }

pub fn Kind.is_run(self) -> Bool { self is :spike_run | :dip_run }

// A steady stretch `is_still` if it's at one number, and not in a band. It `is_marked` if it's a
// flicker that ended a standstill, or the standstill after a flicker.
pub data Texture { is_still: Bool = false, is_marked: Bool = false }

// Returns whether a steady stretch is another than the one that was told, even in the same place.
fn has_changed(told: Texture, now: Texture) -> Bool {
  now.is_marked and now.is_still != told.is_still
}

// `first` and `last` are positions among a column's readings. A step has the readings on each side
// of it, and a spike has only its peak. `period` is how many readings it takes a cycle, stairs or a
// run of spikes to repeat. A cycle or a run that `gave_way` is over, but its values hadn't
// stopped swinging or spiking.
pub data Event {
  kind: Kind,
  first: Size,
  last: Size,
  period: F64 = 0.0,
  gave_way: Bool = false,
  texture: Texture = Texture {},
} where first <= last

pub fn Event.middle(self) -> Size { (@first + @last) / 2 }

pub fn Event.covers(self, reading: Size) -> Bool { @first <= reading <= @last }

pub fn Event.count(self) -> Int { @last - @first + 1 }

pub fn Event.is_marked_flicker(self) -> Bool { @texture.is_marked and not @texture.is_still }

// The ends of a trend are estimates, which may move by this many readings without a correction.
const leeway = 8

pub fn Event.is_like(self, told: Event) -> Bool {
  @kind == told.kind and not has_changed(told.texture, @texture)
}

// Returns whether this is the same event as one that was told, though its ends may have moved.
pub fn Event.continues(self, told: Event) -> Bool { @is_like(told) and @covers(told.middle()) }

// Returns whether what was told of an event is still a fair description of this one.
pub fn Event.bears_out(self, told: Event) -> Bool {
  @continues(told) and @first <= told.first + leeway and @last >= told.last - leeway
}

// What tells an event from any other in a story.
pub data Identity { kind: Kind, first: Size, last: Size, texture: Texture }

pub fn Event.identity(self) -> Identity {
  Identity { kind: @kind, first: @first, last: @last, texture: @texture }
}

// Returns an event that bears out one that was told. Most of a story is in the same place as when
// it was told, so looking there first saves a search.
pub fn bearer(story: [Event], told: Event, usual_place: Size) -> Event? {
  if story.get(usual_place) is some(now) and now.bears_out(told) { return now }
  story.last_where(now => now.bears_out(told)).map(now => now)
}

// The claims make two exceptions. They're stated apart from `has_changed`, which they check.
pub spec fn has_begun_to_flicker(was: Event, now: Event) -> Bool {
  was.texture.is_still and now.texture == Texture { is_still: false, is_marked: true }
}

pub spec fn has_ceased_to_flicker(was: Event, now: Event) -> Bool {
  not was.texture.is_still and now.texture == Texture { is_still: true, is_marked: true }
}

pub spec fn is_within(inner: Event, outer: Event, margin: Int) -> Bool {
  inner.kind == outer.kind
    and not has_begun_to_flicker(inner, outer)
    and not has_ceased_to_flicker(inner, outer)
    and outer.first - margin <= inner.first
    and inner.last <= outer.last + margin
}

pub spec fn overlaps(a: Event, b: Event) -> Bool {
  a.kind == b.kind and a.first <= b.last and b.first <= a.last
}

// Returns whether what was told is still in the story, to within eight readings at each end.
pub spec fn still_holds(told: Event, story: [Event]) -> Bool {
  any now in story { overlaps(told, now) and is_within(told, now, 8) }
}

// Returns whether something like an event was told about some of its readings.
pub spec fn is_known(now: Event, told: [Event]) -> Bool {
  any was in told {
    overlaps(was, now)
      and not has_begun_to_flicker(was, now)
      and not has_ceased_to_flicker(was, now)
  }
}

// Returns the positions in `story` of the events that are news to someone who was told these.
pub fn news(told: [Event], story: [Event]) -> List<Size> {
  claim every at in result { at < story.size }

  // A trend that has only gone on isn't announced again.
  claim every at in result {
    not any was in told { is_within(was, story[at], 0) }
  }

  // Nothing is kept back unless something like it was told of the same readings.
  claim every at in 0..story.size { result.has(at) or is_known(story[at], told) }

  var found = List<Size>()
  for at, now in story {
    is_in_place = told.get(at) is some(was) and now.continues(was)
    if not is_in_place and not told.any(was => now.continues(was)) { found.push(at) }
  }

  found
}

// Returns the positions in `told` of the events that need a correction.
pub fn overturned(told: [Event], story: [Event]) -> List<Size> {
  claim every at in result { at < told.size }

  // What's still true isn't corrected.
  claim every at in result {
    not any now in story { is_within(told[at], now, 0) }
  }

  // What's left uncorrected is still in the story, to within eight readings at each end.
  claim every at in 0..told.size { result.has(at) or still_holds(told[at], story) }

  var found = List<Size>()
  for at, was in told {
    if bearer(story, was, at) is none { found.push(at) }
  }

  found
}

test "a trend that goes on is no news, and one that's replaced is overturned" {
  told = [Event { kind: :rise, first: 0, last: 50 }, Event { kind: :step_up, first: 50, last: 51 }]
  story = [Event { kind: :spike, first: 51, last: 51 }, Event { kind: :rise, first: 0, last: 90 }]
  expect news(told, story) == [0] and overturned(told, story) == [1]
}

test "a trend that ended well before it was said to is corrected, but isn't news" {
  told = [Event { kind: :level, first: 0, last: 100 }]
  last = each(91, 92)
  story = [Event { kind: :level, first: 0, last }]
  expect news(told, story).is_empty() and overturned(told, story).is_empty() == (last == 92)
}
