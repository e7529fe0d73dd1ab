// Puts events into sentences. Each names its column, since it may be heard among others.
//
// A value or a time gets into a sentence only by the position of its reading, and is never
// computed.
import ./event { Event, Kind }
import ./repeat
import ./series { Extremes, Move, Series }
import ./stamp { say_duration }
import ./story { Story }

pub data Wording { column: read Series, tale: read Story }

fn Wording.name(self) -> Str { @column.name }

fn Wording.latest(self) -> Size { @column.readings.size - 1 }

fn Wording.value(self, reading: Size) -> Str { @column.readings[reading].written }

fn Wording.time(self, reading: Size) -> Text {
  @column.readings[reading].stamp.spoken(@column.today)
}

fn Wording.at_time(self, reading: Size) -> Text {
  @column.readings[reading].stamp.spoken_at(@column.today)
}

fn Wording.elapsed(self, of: Event) -> Duration? {
  stamp.elapsed(@column.readings[of.first].stamp, @column.readings[of.last].stamp)
}

fn Wording.length(self, of: Event) -> Text {
  if @elapsed(of) is some(duration) { say_duration(duration) } else { count_readings(of.count()) }
}

fn count_readings(count: Int) -> Text {
  "{count.with_commas()} {if count == 1 { "reading" } else { "readings" }}"
}

fn Wording.period(self, of: Event) -> Text {
  repeats = @tale.repeats_of(of)
  if @elapsed(of) is not none and repeat.usual_time(repeats, @column) is some(period) {
    say_duration(period, is_estimate: true)
  } else {
    "about {repeat.usual_readings(repeats).to_fixed(0)} readings"
  }
}

spec fn Wording.number(self, reading: Size) -> F64 { @column.readings[reading].value }

// Returns whether a reading has a say in a trend's high, low or move.
spec fn Wording.counts(self, at: Size, of: Event) -> Bool {
  of.first <= at <= of.last and not @tale.readings().is_spike(at)
}

spec fn Wording.are_extremes(self, found: Extremes, of: Event) -> Bool {
  of.covers(found.low) and of.covers(found.high) and every at in of.first..=of.last {
    if @counts(at, of) { @number(found.low) <= @number(at) <= @number(found.high) }
  }
}

spec fn Wording.is_largest(self, move: Move, of: Event, is_up: Bool) -> Bool {
  of.first <= move.from < move.to <= of.last
    and (if is_up {
      @number(move.from) < @number(move.to)
    } else {
      @number(move.from) > @number(move.to)
    })
    and every to in of.first..=of.last {
      every from in of.first..to {
        if @counts(from, of) and @counts(to, of) {
          @column.progress(from, to, is_up) <= @column.progress(move.from, move.to, is_up)
        }
      }
    }
}

fn Wording.extremes(self, trend: Event) -> Extremes {
  require trend.last < @tale.readings().count <= @column.readings.size
  claim @are_extremes(result, trend)

  @column.extremes(@tale.readings_in(trend))
}

// The values that a trend covered.
type Span = move(Move) | band(Extremes)

fn Wording.span_of(self, trend: Event) -> Span {
  require trend.last < @tale.readings().count <= @column.readings.size
  claim match result {
    :move(move) => @is_largest(move, trend, is_up: trend.kind is :rise | :faster_rise | :stairs_up)
    :band(found) => @are_extremes(found, trend)
  }

  is_up = trend.kind is :rise | :faster_rise | :stairs_up
  if (is_up or trend.kind is :fall | :faster_fall | :stairs_down)
      and @column.largest_move(@tale.readings_in(trend), is_up) is some(move) {
    return :move(move)
  }

  :band(@extremes(trend))
}

// As in "between 3 and 5" or "from 9 to 2".
fn Wording.quote(self, span: Span) -> Text {
  match span {
    :move(Move { from, to }) => "from {@value(from)} to {@value(to)}"
    :band(Extremes { low, high }) if low == high => "at {@value(low)}"
    :band(Extremes { low, high }) => "between {@value(low)} and {@value(high)}"
  }
}

fn Wording.span(self, trend: Event) -> Text { @quote(@span_of(trend)) }

// Returns the reading that a spike came back to.
fn Wording.after_spike(self, spike: Event) -> Size {
  @tale.readings_in(Event { ..spike, last: @latest() })[0]
}

table past_tense(kind: Kind) -> Str {
  :level                                      => "was steady"
  :aimless                                    => "had no clear trend"
  :rise                                       => "climbed"
  :fall                                       => "fell"
  :faster_rise                                => "climbed faster"
  :faster_fall                                => "fell faster"
  :cycle or :climbing_cycle or :falling_cycle => "swung"
  :stairs_up                                  => "climbed in steps"
  :stairs_down                                => "fell in steps"
  :step_up                                    => "stepped up"
  :step_down                                  => "stepped down"
  :spike                                      => "had a lone spike"
  :dip                                        => "had a lone dip"
  :spike_run                                  => "spiked regularly"
  :spike_run_end                              => "stopped spiking"
  :dip_run                                    => "dipped regularly"
  :dip_run_end                                => "stopped dipping"
}

// What a pattern repeats.
table repeat_noun(kind: Kind) -> Str? {
  :cycle or :climbing_cycle or :falling_cycle => "swing"
  :stairs_up or :stairs_down                  => "step"
  else                                        => none
}

// Returns the rise or fall that this trend is just now leveling off from, if there is one.
pub fn Wording.slope_leading_to(self, trend: Event) -> Event? {
  before = try @tale.event_before(trend)
  is_leveling = trend.kind is :level
    and @tale.is_ongoing(trend)
    and before.kind.is_slope()
    and trend.count() <= 2 * before.count()
  if is_leveling { before } else { none }
}

pub fn Wording.sentence(self, of: Event) -> Text {
  did = past_tense(of.kind)
  match of.kind {
    :step_up | :step_down =>
      "{@name()} {did} from {@value(of.first)} to {@value(of.last)} {@at_time(of.last)}."
    :spike | :dip => "{@name()} {did} to {@value(of.first)} {@at_time(of.first)}, and came back to {@value(@after_spike(of))}."
    :spike_run | :dip_run => {
      (doing, reaching) = if of.kind is :spike_run {
        ("spiking", "peaking")
      } else {
        ("dipping", "bottoming out")
      }

      when = if @tale.is_ongoing(of) {
        "has been {doing} regularly since {@time(of.first)}"
      } else {
        "{did} from {@time(of.first)} to {@time(of.last)}"
      }

      peaks = @column.extremes(@tale.peaks_of(of))
      "{@name()} {when}, {@period(of)} apart, {reaching} {@quote(:band(peaks))}."
    }
    :spike_run_end => "{@name()} {did}. The last spike was {@reading(of.last)}."
    :dip_run_end => "{@name()} {did}. The last dip was {@reading(of.last)}."
    :level | :aimless | :rise | :fall | :faster_rise | :faster_fall | :cycle | :climbing_cycle
        | :falling_cycle | :stairs_up | :stairs_down => {
      // It's too soon to tell whether it has stopped, or only swings higher or slower.
      has_left = not of.kind.is_cycle() and @tale.follows_cycle(@slope_leading_to(of) else of)
      clause = if @tale.is_ongoing(of) { @present(of) } else { @past(of) }
      "{@name()} {if has_left { "left its usual swing, and " } else { "" }}{clause}{@drift(of)}."
    }
  }
}

// Says where a swing's middle is heading, unless it's level and was so before.
fn Wording.drift(self, of: Event) -> Str {
  match (of.kind, @tale.event_before(of)?.kind) {
    (:climbing_cycle, _) => if @tale.is_ongoing(of) {
      ", and climbing overall"
    } else {
      ", climbing overall"
    }
    (:falling_cycle, _) => if @tale.is_ongoing(of) {
      ", and falling overall"
    } else {
      ", falling overall"
    }
    (:cycle, some(:climbing_cycle)) if @tale.is_ongoing(of) => ", and no longer climbing"
    (:cycle, some(:falling_cycle)) if @tale.is_ongoing(of) => ", and no longer falling"
    else => ""
  }
}

fn Wording.past(self, of: Event) -> Text {
  pace = if repeat_noun(of.kind) is some(noun) { ", {@period(of)} to a {noun}," } else { "" }
  "{past_tense(of.kind)} {@span(of)}{pace} for {@length(of)}, until {@time(of.last)}"
}

fn Wording.present(self, of: Event) -> Text {
  if @slope_leading_to(of) is some(slope) {
    return "{past_tense(slope.kind)} for {@length(slope)}, {@span(slope)}, and is now leveling off {@span(of)}"
  }

  since = "since {@time(of.first)}"
  match of.kind {
    :aimless => "has had no clear trend {since}, {@span(of)}"
    :rise => "has been climbing {since}, {@span(of)}"
    :fall => "has been falling {since}, {@span(of)}"
    :faster_rise => "has been climbing faster {since}, {@span(of)}"
    :faster_fall => "has been falling faster {since}, {@span(of)}"
    :cycle | :climbing_cycle | :falling_cycle =>
      "has been swinging {@span(of)} {since}, {@period(of)} to a swing"
    :stairs_up => "has been climbing in steps {since}, {@span(of)}, {@period(of)} to a step"
    :stairs_down => "has been falling in steps {since}, {@span(of)}, {@period(of)} to a step"
    else => "has been steady {@span(of)} {since}"
  }
}

// A value and its time, as in "70 at 10:20".
fn Wording.reading(self, at: Size) -> Text { "{@value(at)} {@at_time(at)}" }

fn Wording.lowest_and_highest(self, found: Extremes) -> Text {
  if found.low == found.high { return "Every one is {@value(found.low)}." }
  "The lowest is {@reading(found.low)}, and the highest is {@reading(found.high)}."
}

fn Wording.overall_extremes(self) -> Extremes {
  claim result.low < @column.readings.size and result.high < @column.readings.size
  claim every each in @column.readings { @number(result.low) <= each.value <= @number(result.high) }

  @column.extremes(List.filled_by(@column.readings.size, at => Size(at)))
}

// Describes the whole column, spikes and all.
pub fn Wording.overview(self) -> Text {
  count = @column.readings.size
  if count == 1 { return "{@name()} has one reading, {@reading(0)}." }
  "{@name()} has {count_readings(count)}, from {@time(0)} to {@time(@latest())}. {@lowest_and_highest(@overall_extremes())}"
}

pub fn Wording.latest_reading(self) -> Text { "The latest {@name()} is {@reading(@latest())}." }

// Compares the latest reading with the one that was latest when there were `count` of them.
pub fn Wording.progress_since(self, count: Size) -> Text {
  if count == 0 { return @latest_reading() }
  if count == @column.readings.size { return "There are no new readings of {@name()}." }
  "{@name()} has gone from {@reading(count - 1)} to {@reading(@latest())}."
}

pub fn Wording.no_trend(self) -> Text { "It's too early to tell where {@name()} is heading." }

// Says more about an event than its sentence does.
pub fn Wording.details(self, of: Event) -> List<Text> {
  if not of.kind.is_trend {
    line = @column.readings[of.last].stamp.line
    place = if @column.has_moved {
      "{if of.kind.is_run() { "The last" } else { "That" }} was on line {line} when I read it."
    } else {
      "{if of.kind.is_run() { "The last is" } else { "That's" }} on line {line} of the file."
    }

    return [@sentence(of), place]
  }

  is_ongoing = @tale.is_ongoing(of)
  count = count_readings(of.count())
  size = if @elapsed(of) is none { count } else { "{count} in {@length(of)}" }
  var lines: List<Text> = [
    "The {of.kind.noun} in {@name()} {if is_ongoing { "has" } else { "had" }} {size}.",
    "It began with {@reading(of.first)}, and {if is_ongoing { "has reached" } else { "ended with" }} {@reading(of.last)}.",
    @lowest_and_highest(@extremes(of)),
  ]

  spikes = @tale.spikes_in(of).size
  if spikes > 0 {
    lines.push("That leaves out {spikes.with_noun("spike", "spikes")}.")
  }

  if repeat_noun(of.kind) is some(noun) {
    repeats = F64(of.count()) / repeat.usual_readings(@tale.repeats_of(of))
    lines.push("It's about {repeats.to_fixed(0)} {noun}s, of {@period(of)} each.")
  }

  lines
}

// Lists readings just as the file has them.
pub fn Wording.exact_readings(self, from: Size, end: Size) -> List<Text> {
  heading = "{@name()}, readings {from + 1} to {end} of {@column.readings.size}:"
  [heading] + @column.readings[from..end].map(each => "{each.written} at {each.stamp.exact()}")
}

// Takes back events that were told, all of which `account` now explains.
pub fn Wording.correction(self, told: [Event], account: Event?) -> Text {
  first = told[0]
  when = if first.kind.is_trend or told.size > 1 {
    "from {@time(if first.kind.is_trend { first.first } else { first.last })}"
  } else {
    @at_time(first.last)
  }

  what = "the {list_kinds(told)} that I reported {when}"
  were = if told.size == 1 { "was" } else { "were" }
  truth = match account {
    none => "{if told.size == 1 { "doesn't" } else { "don't" }} hold up against newer readings"
    some(now) if now.kind is :spike | :dip => "{were} only a {now.kind.noun} to {@value(now.first)}. It came back to {@value(@after_spike(now))}"
    some(now) if told.size == 1 and now.is_like(first) => if @tale.is_ongoing(now) {
      "began later, {@at_time(now.first)}"
    } else {
      "lasted only from {@time(now.first)} to {@time(now.last)}"
    }
    some(now) if told.size == 1 and now.kind == first.kind =>
      "was really part of another {now.kind.noun}"
    some(now) => "{were} really part of a {now.kind.noun}"
  }

  "Correction for {@name()}: {what} {truth}."
}

// Returns words such as "rises and fall".
fn list_kinds(events: [Event]) -> Text {
  var nouns = List<Text>()
  for kind in Kind.all {
    count = events.count(each => each.kind == kind)
    if count > 0 {
      nouns.push(if count == 1 { kind.noun } else { kind.plural })
    }
  }

  join_with_and(nouns)
}

pub fn join_with_and(items: [Text]) -> Text {
  if items.size < 2 { return items.join("") }
  "{items[..items.size - 1].join(", ")} and {items[items.size - 1]}"
}
