// Sorts spikes into those that are alone, and runs that come at a regular beat.
import ./event { Event, Kind }
import ./sieve { Spike }

// Three spikes are evenly spaced by chance too often.
const fewest_in_run = 4

pub fn is_on_beat(gap: Int, period: F64) -> Bool {
  (F64(gap) - period).abs() <= max(period * 0.2, 1.0)
}

fn is_like(spike: Spike, other: Spike) -> Bool { 0.5 <= spike.height / other.height <= 2.0 }

// Returns whether a run's next spike is overdue, when there are this many readings.
pub fn has_stopped(run: Event, reading_count: Size) -> Bool {
  F64(reading_count - run.last) > 1.5 * run.period + 4.0
}

fn lone(spike: Spike) -> Event {
  kind: Kind = if spike.height > 0.0 { :spike } else { :dip }
  Event { kind, first: spike.reading, last: spike.reading }
}

// Returns the run that begins with the first of these spikes, if there is one.
fn run_from(spikes: [Spike]) -> Event? {
  if spikes.size < fewest_in_run { return none }
  (first, last) = (spikes[0].reading, spikes[fewest_in_run - 1].reading)
  period = F64(last - first) / F64(fewest_in_run - 1)
  is_regular = every at in 1..fewest_in_run {
    is_on_beat(spikes[at].reading - spikes[at - 1].reading, period)
      and is_like(spikes[at], spikes[0])
  }

  kind: Kind = if spikes[0].height > 0.0 { :spike_run } else { :dip_run }
  if is_regular { Event { kind, first, last, period } } else { none }
}

// Returns whether these spikes begin another run, which takes the place of this one's next beat.
fn takes_over(spikes: [Spike], run: Event) -> Bool {
  run_from(spikes) is not none
    and spikes[..fewest_in_run].any(spike => is_on_beat(spike.reading - run.last, run.period))
}

pub fn events_of(spikes: [Spike], reading_count: Size) -> List<Event> {
  var events = List<Event>(), at = 0
  while at < spikes.size {
    model = spikes[at]
    var run = run_from(spikes[at..]) else {
      events.push(lone(model))
      at += 1
      continue
    }

    // A spike that's off the beat, or of another size, is still news.
    at += fewest_in_run
    while spikes.get(at) is some(spike) and not has_stopped(run, spike.reading + 3) {
      keeps_beat =
        is_on_beat(spike.reading - run.last, run.period) and spike.height / model.height > 0.0
      if not keeps_beat or not is_like(spike, model) {
        run.gave_way = takes_over(spikes[at..], run)
        if run.gave_way { break }
        events.push(lone(spike))
      }

      if keeps_beat { run.last = spike.reading }
      at += 1
    }

    events.push(run)
    if not run.gave_way and has_stopped(run, reading_count) {
      kind: Kind = if run.kind is :spike_run { :spike_run_end } else { :dip_run_end }
      events.push(Event { kind, first: run.last, last: run.last })
    }
  }

  events
}

test "a run takes the spikes that keep its beat and size, and then ends" {
  spikes = [
    (10, 5.0),
    (30, 5.0),
    (51, 6.0),
    (70, 5.0),
    (77, 5.0),
    (90, 50.0),
    (110, 5.0),
    (300, 5.0),
  ].map(((reading, height)) => Spike { reading, height })
  listed = events_of(spikes, 400).map(each => "{each.kind} {each.first}-{each.last}")
  expect listed
    == ["spike 77-77", "spike 90-90", "spike_run 10-110", "spike_run_end 110-110", "spike 300-300"]
}
