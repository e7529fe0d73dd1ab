// Divides values into straight pieces, cycles and stairs as they arrive, and sets lone spikes
// aside.
//
// Fitting lines revises only the last three pieces. But any number may be replaced by a pattern, a
// creep, a speedup, a flicker, a standstill, a plateau that only got noisier, or the way back from
// a step. It takes more evidence to change a piece than to keep it. So the fit doesn't waver
// between two descriptions that are about as good.
//
// This module only says in what order those rules get their turn.
import ../scale { Scale }
import ./creeps
import ./cycles { Schedule }
import ./draft { Draft, fewest_values }
import ./flickers
import ./jumps
import ./lines
import ./speedups
import ./staircases
import ./standstills { Repeats }
import ./unrest { Unrest }
import ./ways_back

// While there's a backlog, the fit is reviewed once in this many values.
const backlog_stride = 4

pub type Fit {
  pub readonly draft: Draft = Draft.new(),
  unrest: Unrest? = none,
  repeats: Repeats = Repeats.new(),
  schedule: Schedule = Schedule.new(),
}

pub fn Fit.new() -> Fit { Fit {} }

// Takes the next value. `is_latest` is false if more are already waiting.
pub fn Fit.add(edit self, value: F64, resolution: F64, is_latest: Bool) {
  @draft.count_reading(resolution)
  @repeats.add(value, @draft)
  @take_in_unless_noise(value, is_latest)

  // Standstills and flickers go by the readings as they came, even any that are held back.
  if @repeats.find_stuck_plateau(@draft) is some(plateau) {
    if @unrest.take() is some(unrest) { @draft.keep_all(unrest.held_back(@draft)) }
    @repeats.set_apart(edit @draft, plateau)
  }

  is_sorted_again = flickers.follow(edit @draft, value)
  if is_sorted_again {
    @unrest = none
    @repeats.forget_plateau()
  }

  standstills.end_flicker(edit @draft)
}

// Values are held back while they may be a plateau that's only getting noisier.
fn Fit.take_in_unless_noise(edit self, value: F64, is_latest: Bool) {
  var unrest = @unrest.take() else {
    @unrest = Unrest.find(@draft, value)
    return @take_in(value, is_latest)
  }

  (verdict, has_pattern) = (unrest.add(value), unrest.has_pattern(@draft))
  if verdict is :noise and not has_pattern { return unrest.resume_plateau(edit @draft) }
  if verdict is not :may_be_noise or has_pattern {
    for each in unrest.held_back(@draft) { @take_in(each, is_latest) }
  }

  if verdict is :may_be_noise | :has_shape { @unrest = unrest }
}

fn Fit.take_in(edit self, value: F64, is_latest: Bool) {
  @append(value)
  if @draft.readings.count < fewest_values { return }
  if @draft.last_scale is none {
    // Now that there's a scale, look again for jumps among the first values.
    early = copy @draft.values
    @draft.last_scale = Scale.of(early, @draft.resolution)
    @draft.rewind(0)
    for each in early { @append(each) }
  }

  if @draft.may_be_in_spike() { return }
  if creeps.current(@draft) is none { staircases.follow(edit @draft) }
  creeps.follow(edit @draft)
  if @is_review_due(is_latest) { @review() }
}

fn Fit.append(edit self, value: F64) {
  jumps.judge(edit @draft, value)
  creeps.watch(edit @draft, value)
  @draft.keep(value)
}

// Even a backlog is reviewed as soon as a step has lasted, or has been undone.
fn Fit.is_review_due(self, is_latest: Bool) -> Bool {
  is_due = is_latest
    or @draft.values.size % backlog_stride == 0
    or @draft.has_just_outlasted_spike()
    or ways_back.find(@draft) is not none
  is_due and @draft.values.size >= fewest_values and not @draft.may_be_in_spike()
}

fn Fit.review(edit self) {
  by = @draft.rescale()
  @draft.last_scale = by
  if @draft.has_just_outlasted_spike() { cycles.trim_before_step(edit @draft, by) }
  @review_last_piece(by)
  while ways_back.find(@draft) is some(first) { ways_back.step_back(edit @draft, first, by) }
}

fn Fit.review_last_piece(edit self, by: Scale) {
  piece = @draft.last_piece()
  if piece.shape is :cycle(swing) { return cycles.review(edit @draft, edit @schedule, swing, by) }
  if piece.shape is :stairs(_) or cycles.search(edit @draft, edit @schedule, by) { return }
  if piece.is_stuck() or flickers.is_young(@draft) { return }
  if creeps.current(@draft) is none {
    lines.review(edit @draft, by)
    creeps.find_slow(edit @draft, by)
  }

  speedups.split(edit @draft, by)
}
