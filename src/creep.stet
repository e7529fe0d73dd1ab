// Follows a value that moves one way now and then, and stands still in between. README.md gives the
// rule.
//
// Lines can't follow that, since a graph may hold less than two of its moves, and any wait between
// them passes for a plateau.
import ./scale { Scale }

// It takes this many moves to be sure.
const fewest_moves = 5

// A move counts once it has lasted this many readings.
const lasting = 3

// Lines can follow small moves that come sooner than this.
const long_wait = 24

// How many times the middle one a move may be, and how many times the next longest a wait may be.
const widest_spread = 3

// How many times longer or shorter than their mean the waits for large moves may be.
const evenness = 1.4

// The readings from one move to the next, of which `misses` have another height. `size` is that of
// the move, which `is_small` if it's one unit of the last digit.
type Tread { first: Size, height: F64, size: F64 = 0.0, is_small: Bool = false, misses: Size = 0 }

// A height is a value, or its negative for a fall. `treads` are the latest, and each is higher than
// the one before it. A plateau sets apart any before `bottom`. `count` is how many readings there
// have been. Of the last of those, `repeats` are equal, and `away` aren't on the top tread.
pub type Creep {
  pub readonly is_up: Bool,
  treads: List<Tread> = [],
  bottom: Size = 0,
  count: Size = 0,
  latest: F64 = 0.0,
  repeats: Size = 0,
  away: Size = 0,
}

pub fn Creep.new(is_up: Bool) -> Creep { Creep { is_up } }

fn Creep.height_of(self, value: F64) -> F64 {
  if @is_up { value } else { -value }
}

// Takes the value of the reading that's `at` this position. It starts over if that isn't the next.
pub fn Creep.add(edit self, value: F64, at: Size, by: Scale) {
  if at != @count { self = Creep.new(@is_up) }
  height = @height_of(value)
  @repeats = if height == @latest { @repeats + 1 } else { 1 }
  (@count, @latest) = (at + 1, height)
  if not @treads.is_empty() { @follow(by) }
  if @treads.is_empty() and (@is_still() or at == 0) {
    @push(Tread { first: @count - @repeats, height })
  }
}

fn Creep.follow(edit self, by: Scale) {
  edit top = @treads[@treads.size - 1]
  @away = if @latest == top.height { 0 } else { @away + 1 }
  if @away == 0 { return }
  if @repeats == lasting and @latest > top.height {
    (size, is_small) = (@latest - top.height, by.is_rounding(top.height, @latest))
    return @push(Tread { first: @count - lasting, height: @latest, size, is_small })
  }

  top.misses += 1
  if @has_left_treads() { @treads.clear() }
}

// The last digit may slip back for a while, as the value passes from one number to the next. But a
// value that misses its tread at more than an eighth of its readings isn't standing still.
fn Creep.has_left_treads(self) -> Bool {
  top = @treads[@treads.size - 1]
  wait = if @treads is [.., below, _] { top.first - below.first } else { 0 }
  has_slipped_back = top.is_small and @treads is [.., below, _] and @latest == below.height
  (not has_slipped_back and (@is_still() or @away > 2 * lasting))
    or top.misses > max(wait, @count - top.first) / 8 + lasting
}

pub fn Creep.is_still(self) -> Bool { @repeats >= lasting }

fn Creep.push(edit self, tread: Tread) {
  @treads.push(tread)
  if @treads.size > fewest_moves + 1 { _ = @treads.remove(0) }
  (@bottom, @away) = (0, 0)
  while @waits() is [.., next, longest] and longest > widest_spread * next { @bottom += 1 }
}

fn Creep.moves(self) -> [Tread] { @treads[min(@bottom + 1, @treads.size)..] }

// Returns the waits from one move to the next, with the shortest first.
fn Creep.waits(self) -> List<Int> {
  moves = @moves()
  List.filled_by(max(moves.size - 1, 0), at => moves[at + 1].first - moves[at].first).sorted()
}

pub fn Creep.longest_wait(self) -> Int { @waits().last() else 0 }

// Returns whether a move is at most this many times the middle one.
fn Creep.allows(self, size: F64, factor: Int) -> Bool {
  sizes = @moves().map(move => move.size).sorted_by(each => each)
  size / sizes[(sizes.size - 1) / 2] < F64(factor) + 0.01
}

// Returns whether there have been enough moves to be one trend, whatever else was made of them.
// Large ones that come at uneven waits are told as steps, but small ones wouldn't be told at all.
pub fn Creep.is_sure(self) -> Bool {
  if @moves().size < fewest_moves { return false }
  waits = @waits()
  mean = F64(waits.sum()) / F64(waits.size)
  is_even = waits.all(wait => 1.0 / evenness <= F64(wait) / mean <= evenness)
  @moves().all(move => @allows(move.size, widest_spread))
    and (is_even or 2 * @moves().count(move => move.is_small) > fewest_moves)
}

// Returns whether there have been two or more small moves, too slow for lines to follow. The last
// move of a faster slope isn't one of them.
pub fn Creep.is_slow(self) -> Bool {
  [bottom, first, second, ..] = @treads[min(@bottom, @treads.size)..] else return false
  @moves().last_items(2).all(move => move.is_small)
    and @moves().all(move => @allows(move.size, 1))
    and @longest_wait() >= long_wait
    and (bottom.first == 0
      or widest_spread * (first.first - bottom.first) >= second.first - first.first)
}

// Returns whether it has made enough moves, counting any before a plateau.
pub fn Creep.has_kept_on(self) -> Bool { @treads.size > fewest_moves }

// Returns whether lines would take its waits for plateaus, or its moves for steps.
pub fn Creep.defies_lines(self) -> Bool {
  @longest_wait() >= long_wait or not @moves().all(move => move.is_small)
}

pub fn Creep.has_just_moved(self) -> Bool { @moves().last()?.first == @count - lasting }

// Returns whether the latest readings may be one more slow move, which hasn't lasted yet.
pub fn Creep.may_be_moving(self, by: Scale) -> Bool {
  @moves().last() is some(top)
    and top.is_small
    and @count - top.first > long_wait
    and @away < lasting
    and @latest > top.height
    and by.is_rounding(top.height, @latest)
}

// Returns whether there have been two moves or more, and the next isn't overdue.
pub fn Creep.goes_on(self) -> Bool {
  @moves() is [.., _, top] and @count - top.first <= 2 * @longest_wait() + lasting
}

// Returns whether a jump to `value` could be the next move, or the way back from a false start.
pub fn Creep.expects(self, value: F64) -> Bool {
  if not @goes_on() { return false }
  top = @treads[@treads.size - 1]
  size = @height_of(value) - top.height
  is_due = 2 * (@count - top.first) >= @waits()[0]
  size == 0.0
    or (size > 0.0 and is_due and @allows(size, if @is_sure() { widest_spread } else { 1 }))
}

// The readings at which it began to stand still, made its first move and made its last.
pub data Milestones { start: Size, first_move: Size, last_move: Size }

pub fn Creep.milestones(self) -> Milestones {
  Milestones {
    start: @treads[@bottom].first,
    first_move: @treads[@bottom + 1].first,
    last_move: @treads[@treads.size - 1].first,
  }
}
