// Decides which of a file's rows are new, and in what order they're read, however it's saved.
// README.md gives the rules.
import xxh
import zone
import ./cell { is_gap }
import ./follower { Growth }
import ./overlap
import ./rows { Parser, Row }
import ./sheet { Choices }
import ./stamp { Order }

// How long a file that may be partway through being saved is given to finish.
const time_to_save = 2s

// Rows that were held back are handed on this much at a time, so that keys still work.
const portion_bytes = 1 << 20

// The rows that the story goes on with. If it `starts_over`, they're the first of a new one.
// `has_moved` says that earlier rows may now be on other lines.
pub data Delivery {
  rows: List<Row> = [],
  starts_over: Bool = false,
  begins_at_bottom: Bool = false,
  has_moved: Bool = false,
  has_more: Bool = false,
}

// Stands for a row, the header that it's under and the column that it's grouped by.
type Fingerprint = u64

fn fingerprint(row: Row) -> Fingerprint {
  heading = if row.header is some(header) and header.is_in_file { header.line[..] } else { "" }
  grouping = if row.header?.selection.by?.column is some(column) {
    xxh.xxh64(column.name)
  } else {
    0
  }

  xxh.xxh64(row.text, seed: xxh.xxh64(heading, seed: grouping))
}

// The file as it was last saved. `held` has its rows from the top, but for any that were read top
// down, and `prints` has their fingerprints. `order` is that of the rows that are kept.
type Version {
  parser: Parser,
  order: Order = Order.new(),
  ignored_order: Order = Order.new(),
  held: List<Row> = [],
  prints: List<Fingerprint> = [],
  is_utf16: Bool = false,
}

fn Version.may_be_newest_first(self) -> Bool { @order.may_go_back and not @parser.lacks_time() }

fn Version.add(edit self, lines: [u8], local_zone: zone.Zone) {
  for line in (lines.strip_suffix("\n") else return).split('\n') {
    row = @parser.next(line.strip_suffix("\r") else line) else continue
    if @may_be_newest_first() and row.timing() is some(timing) and timing.group is some(group) {
      edit order = if timing.is_kept { @order } else { @ignored_order }
      order.add(group, timing.time, local_zone)
    }

    @prints.push(fingerprint(row))
    @held.push(row)
  }
}

// Which way the file's rows are read.
type Direction = undecided | top_down | bottom_up

// What a version is to the story so far. If it `goes_on`, it has this many new rows.
type Verdict = goes_on(Size) | too_soon | differs

// `taken` has the story's rows in the order that they're read, unless they have no times, and
// `queue` has any that are yet to be handed on. While there's a `deadline`, the version hasn't been
// found to go on with them.
pub type Intake {
  choices: Choices,
  version: Version,
  direction: Direction = :undecided,
  taken: List<Fingerprint> = [],
  queue: Deque<Row> = Deque(),
  deadline: Duration? = none,
}

pub fn Intake.new(take choices: Choices) -> Intake {
  Intake { version: Version { parser: Parser.new(choices) }, choices }
}

pub fn Intake.is_utf16(self) -> Bool { @version.is_utf16 }

pub fn Intake.receive(edit self, growth: Growth, now: Duration) -> Delivery {
  if growth.is_replaced {
    @version = Version { parser: @version.parser.for_next_save() }
  }

  held_before = @version.held.size
  if growth.is_utf16 { @version.is_utf16 = true }
  if not @version.is_utf16 { @version.add(growth.lines, @choices.local_zone) }
  has_grown = @version.held.size > held_before

  // The time that it takes to read a long file doesn't count against it.
  has_changed = growth.is_replaced or (@direction is :bottom_up and has_grown)
  starts_clock = if @deadline is none { has_changed } else { growth.has_more }
  if starts_clock { @deadline = now + time_to_save }

  var delivery = Delivery {}
  if @deadline is some(deadline) and @queue.is_empty() {
    match @compare(growth.has_more) {
      :goes_on(count) => {
        @take_new_rows(count)
        (@deadline, delivery.has_moved) = (none, true)
      }
      :too_soon if now < deadline or has_grown => {}
      :too_soon | :differs => {
        (@direction, @taken, @deadline) = (:undecided, [], none)
        delivery.starts_over = true
      }
    }
  }

  if @deadline is none and @direction is not :bottom_up {
    if @direction is :undecided { @direction = @version.direction(growth.has_more) }
    if @direction is not :undecided { @take_new_rows(@version.held.size) }
    delivery.begins_at_bottom = @direction is :bottom_up
  }

  delivery.rows = @next_portion()
  delivery.has_more = growth.has_more or not @queue.is_empty()
  delivery
}

// It takes the whole file to show that its newest row is first.
fn Version.direction(self, has_more: Bool) -> Direction {
  if not @may_be_newest_first() { return :top_down }
  if has_more or @held.is_empty() { return :undecided }

  // Otherwise each save would start over, while she waits for the first row that's kept.
  order = if @order.is_empty() { @ignored_order } else { @order }
  if order.is_newest_first() { :bottom_up } else { :top_down }
}

fn Intake.compare(self, has_more: Bool) -> Verdict {
  if @taken.is_empty() or @version.is_utf16 { return :differs }
  if @direction is :bottom_up { @compare_bottom_up(has_more) } else { @compare_top_down(has_more) }
}

fn Intake.compare_top_down(self, has_more: Bool) -> Verdict {
  // A file whose newest row is now first may begin with the last row, but the rest aren't new.
  if @version.order.only_goes_back() { return :differs }
  (shared, is_inside) = overlap.find(@taken, @version.prints)
  if is_inside and (has_more or shared == 0) { return :too_soon }

  if not @goes_on_from(@version.held[..shared], @version.prints) { return :differs }
  :goes_on(@version.prints.size - shared)
}

fn Intake.compare_bottom_up(self, has_more: Bool) -> Verdict {
  if has_more { return :too_soon }

  // A save that's unfinished looks like one that has dropped its oldest rows. It has the same new
  // ones, and is compared again as it grows.
  prints = @version.prints.reversed()
  (shared, _) = overlap.find(@taken, prints)
  if @goes_on_from(@version.held.last_items(shared), prints) {
    return :goes_on(prints.size - shared)
  }

  // A save is complete once it has got to the oldest row.
  if @version.may_be_newest_first() and not prints.has(@taken[0]) { :too_soon } else { :differs }
}

// Returns whether the rows that a version shares with the end of the story show that it goes on.
// `prints` has all of its rows, in the order that they'd be read.
fn Intake.goes_on_from(self, shared: [Row], prints: [Fingerprint]) -> Bool {
  // With no time, a row may only be the same by chance.
  if not shared.any(row => row.timing() is some(timing) and not is_gap(timing.time.trim())) {
    return false
  }

  // A file that's been turned over shares the last row too, and then has the one before it.
  is_turned_over = prints[..shared.size].all(print => print == prints[0])
    and prints.get(shared.size) is some(next)
    and @taken[..@taken.size - shared.size].last() == next
  not is_turned_over
}

// Queues the rows at the version's newest end. A file that's read from the bottom up keeps its
// rows, since it starts over with them if more are added below.
fn Intake.take_new_rows(edit self, count: Size) {
  edit version = @version
  if @direction is :bottom_up {
    @taken.append(version.prints[..count].reversed())
    for row in reverse version.held[..count] { @queue.push_back(row) }
  } else {
    if not version.parser.lacks_time() { @taken.extend(version.prints.last_items(count)) }
    fresh = version.held.split_off(version.held.size - count)
    for row in take fresh { @queue.push_back(row) }
    (version.held, version.prints) = ([], [])
  }
}

fn Intake.next_portion(edit self) -> List<Row> {
  var portion = List<Row>(), size = 0
  while size < portion_bytes and @queue.pop_front() is some(row) {
    size += row.text.size
    portion.push(row)
  }

  portion
}
