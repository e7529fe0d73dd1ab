// A column's story: the pieces of its fit, joined into the events that a person would name.
import ./event { Event, Kind, Texture }
import ./fit/draft { Draft }
import ./fit/fit { Fit }
import ./fit/piece { Piece, Shape }
import ./repeat { Repeat }
import ./scale
import ./series { Series }
import ./sieve { Sieve }
import ./spikes

// `events` is in order of their last readings, so that what's still going on comes last.
// `resolution` is the finest so far, since a file may write 20.0 as 20.
pub type Story {
  fitted: Fit,
  resolution: F64 = F64.infinity(),
  pub readonly events: List<Event> = [],
}

pub fn Story.new() -> Story { Story { fitted: Fit.new() } }

// Takes the readings that have been added to the series since the last call. If the file
// `has_more`, the last of them waits, since it may or may not be the latest.
pub fn Story.update(edit self, column: Series, has_more: Bool = false) {
  (from, end) = (@fitted.draft.reading_count, column.readings.size - if has_more { 1 } else { 0 })
  if from >= end { return }
  for at in from..end {
    reading = column.readings[at]
    @resolution = min(@resolution, reading.resolution)
    @fitted.add(reading.value, @resolution, is_latest: at == column.readings.size - 1)
  }

  if not has_more { @events = events_of(@fitted.draft) }
}

// Which readings are in trends, and which are spikes.
pub fn Story.readings(self) -> read Sieve { @fitted.draft.readings }

// Returns the positions of an event's readings, without any lone spikes among them.
pub fn Story.readings_in(self, of: Event) -> [Size] { @readings().between(of.first, of.last) }

// Returns the positions of the peaks of any spikes among an event's readings.
pub fn Story.spikes_in(self, of: Event) -> List<Size> {
  all = @fitted.draft.readings.spikes[..]
  from = all.partition_point(each => each.reading < of.first)
  end = all.partition_point(each => each.reading <= of.last)
  all[from..end].map(each => each.reading)
}

// Returns the positions of a run's own peaks, without any that are told as lone spikes.
pub fn Story.peaks_of(self, run: Event) -> List<Size> {
  lone = Set.of(@events.filter(each => each.kind is :spike | :dip).map(each => each.first))
  @spikes_in(run).filter(peak => not lone.has(peak))
}

// Returns the readings that each repeat of a pattern began and ended with.
pub fn Story.repeats_of(self, pattern: Event) -> List<Repeat> {
  if pattern.kind.is_run() {
    return repeat.between(@peaks_of(pattern)).filter(each => each.is_about(pattern.period))
  }

  (pieces, readings) = (@fitted.draft.pieces[..], @readings().kept[..])
  var repeats = List<Repeat>()
  from = pieces.partition_point(each => readings[each.first] < pattern.first)
  for index in from..pieces.partition_point(each => readings[each.first] <= pattern.last) {
    own = readings[pieces[index].first..]
    for each in repeats_in(@fitted.draft.values_of(index), pieces[index].shape) {
      repeats.push(Repeat { ..each, first: own[each.first], last: own[each.last] })
    }
  }

  repeats
}

fn repeats_in(values: [F64], shape: Shape) -> List<Repeat> {
  match shape {
    :cycle(swing) => repeat.throughout(values.size, swing.usual_length(values))
    :stairs(flight) => flight.waits(values)
    else => []
  }
}

pub fn Story.is_ongoing(self, of: Event) -> Bool {
  if of.kind.is_run() {
    return not of.gave_way and not spikes.has_stopped(of, @fitted.draft.reading_count)
  }

  of.kind.is_trend and of.last + 1 == @fitted.draft.reading_count
}

// Returns the last event that was over when this one began.
pub fn Story.event_before(self, next: Event) -> Event? {
  @events[..@events.partition_point(each => each.last <= next.first)].last().map(each => each)
}

// Returns whether a trend is the first since a cycle stopped. One that a step broke into may not
// have, but there can be a step among the readings that a cycle leaves when it stops.
pub fn Story.follows_cycle(self, trend: Event) -> Bool {
  before = @event_before(trend) else return false
  if before.kind is not (:step_up | :step_down) { return may_have_stopped(before) }
  @event_before(before) is some(earlier)
    and may_have_stopped(earlier)
    and earlier.last < before.first
}

fn may_have_stopped(swing: Event) -> Bool { swing.kind.is_cycle() and not swing.gave_way }

// Returns the event that best accounts for the readings of one that was told earlier.
pub fn Story.account_of(self, told: Event) -> Event? {
  later = @events[@events.partition_point(each => each.last < told.first)..]
  if later.first_where(each => each.continues(told)) is some(same) { return same }

  // A run of spikes that gave way may have lost most of what was told of it to the next. So may a
  // flicker, to a standstill.
  if (told.kind.is_run() or told.is_marked_flicker())
      and later.first_where(each => each.kind == told.kind and each.first == told.first)
        is some(run) {
    return run
  }

  reading = if told.kind.is_trend { told.middle() } else { told.last }
  is_brief = told.count() <= 4
  if is_brief and @spikes_in(Event { ..told, last: told.last + 1 }).first() is some(peak) {
    spike = later.first_where(
      each => (each.kind is :spike | :dip or each.kind.is_run()) and each.covers(peak)
    )
    if spike is some(found) { return found }
  }

  later.last_where(each => each.kind.is_trend and each.covers(reading)).map(each => each)
}

fn kind_of(piece: Piece) -> Kind? {
  match piece.shape {
    :unclear => none
    :level => :level
    :aimless => :aimless
    :rise => if piece.origin is :speedup { :faster_rise } else { :rise }
    :fall => if piece.origin is :speedup { :faster_fall } else { :fall }
    :cycle(swing) if swing.only_pauses => if swing.slope() > 0.0 {
      :stairs_up
    } else {
      :stairs_down
    }
    :cycle(swing) if swing.slope() > 0.0 => :climbing_cycle
    :cycle(swing) if swing.slope() < 0.0 => :falling_cycle
    :cycle(_) => :cycle
    :stairs(flight) => if flight.height > 0.0 { :stairs_up } else { :stairs_down }
  }
}

fn period_of(shape: Shape) -> F64 {
  match shape {
    :cycle(swing) => swing.length()
    :stairs(flight) => flight.spacing
    else => 0.0
  }
}

// Returns whether a piece carries on the trend that began with another.
fn carries_on(piece: Piece, opener: Piece) -> Bool {
  match (opener.shape, piece.shape) {
    (:rise, :rise) | (:fall, :fall) => piece.origin is not :speedup
    (:aimless, :aimless) => true
    (:level, :level) => (piece.mean - opener.mean).abs() <= piece.by.visible
    (:cycle(_), :cycle(_)) => piece.origin is :new_rate
    else => false
  }
}

// Two trends with no step between them share a value. Returns it, given the last value of one and
// the first of the next. A slope takes any unclear values between, as far as its turning point:
// the last extreme before they go back by more than `visible`.
fn joint(values: [F64], last: Size, first: Size, before: Kind, visible: F64) -> Size {
  if not before.is_slope() { return last }
  var turn = last
  for at in last..=first {
    gain = if before.is_rise() { values[at] - values[turn] } else { values[turn] - values[at] }
    if gain < -visible { break }
    if gain > 0.0 { turn = at }
  }

  turn
}

// A trend that may yet take in more pieces, and the first of those. `first` and `last` are
// readings.
type Trend { opener: Piece, kind: Kind, first: Size, last: Size, gave_way: Bool }

// The number that a flicker gave way to is a standstill even if it has wavered since. Any other
// stretch is one for as long as its readings are equal.
fn Trend.texture(self, draft: Draft) -> Texture {
  if @kind is not :level { return Texture {} }
  if @opener.is_marked() {
    return Texture { is_still: @opener.origin is :standstill(_), is_marked: true }
  }

  Texture { is_still: draft.is_still(@first, @last) }
}

fn Trend.event(self, draft: Draft) -> Event {
  Event {
    kind: @kind,
    first: @first,
    last: @last,
    period: period_of(@opener.shape),
    gave_way: @gave_way,
    texture: @texture(draft),
  }
}

fn events_of(draft: Draft) -> List<Event> {
  (values, readings) = (draft.values[..], draft.readings.kept[..])
  var events = List<Event>()

  // Where spikes are common, a jump isn't called a step until it has lasted.
  of_spikes = spikes.events_of(draft.readings.spikes, draft.reading_count)
  is_spiky = of_spikes.any(each => {
    draft.reading_count - each.last <= scale.window
      or (each.kind.is_run() and not spikes.has_stopped(each, draft.reading_count))
  })

  // Nor is one that's dwarfed by earlier changes.
  has_to_last = is_spiky or draft.pieces[draft.pieces.size - 1].step is some(:dwarfed)
  held_back = if has_to_last and draft.may_be_in_spike() { 1 } else { 0 }

  // The trend that comes after `events`, if there is one.
  var latest: Trend? = none

  // The value after that trend.
  var untaken: Size = 0
  for index in 0..draft.pieces.size - held_back {
    piece = draft.piece_to_tell(index)
    if piece.begins_with_step() {
      if latest.take() is some(before) { events.push(before.event(draft)) }
      kind: Kind = if values[piece.first] > values[piece.first - 1] { :step_up } else { :step_down }
      events.push(Event { kind, first: readings[piece.first - 1], last: readings[piece.first] })
    }

    kind = kind_of(piece) else continue
    from = replace(edit untaken, draft.end_of(index))
    var first = readings[piece.first]
    (last, gave_way) = (readings[untaken - 1], piece.ending is :gave_way)
    if edit latest is some(before) {
      // A plateau has to be steady as a whole, and a slope only across the gap.
      reach = if piece.shape is :level { before.opener.first } else { from }
      if carries_on(piece, before.opener) and draft.may_reach_back(index, reach) {
        (before.last, before.gave_way) = (last, gave_way)
        continue
      }

      // A faster slope's first value is already on its way.
      farthest = piece.first - if piece.origin is :speedup { 1 } else { 0 }
      corner = joint(values, from - 1, farthest, before.kind, before.opener.by.visible)
      before.last = readings[corner]
      events.push(before.event(draft))
      if draft.may_reach_back(index, corner) { first = readings[corner] }
    }

    latest = Trend { opener: piece, kind, first, last, gave_way }
  }

  if latest is some(trend) { events.push(trend.event(draft)) }
  events.append(of_spikes)
  events.sort_by_int(each => each.last)
  events
}
