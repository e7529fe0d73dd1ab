// The stretches that a column's values are divided into.
import ../cycle { Cycle }
import ../scale { Scale }
import ../stairs { Stairs }

// A piece is `unclear` while it's too short to tell, and `aimless` if it isn't steady and has no
// other shape.
pub type Shape = unclear | level | aimless | rise | fall | cycle(Cycle) | stairs(Stairs)

// A pattern repeats, and isn't judged as a line.
pub fn Shape.is_pattern(self) -> Bool { self is :cycle(_) | :stairs(_) }

// A step that's `dwarfed` wasn't seen as a jump, and counts only because it lasts.
pub type Step = seen | dwarfed

// How a value came to stay at one number: a lively plateau `stuck`, or a flicker ended.
pub type Standstill = stuck | after_flicker

// Why a piece stands apart from the one before it. That stays so even if it gets another shape.
pub type Origin =
  | fitted                  // a turn, a step or a pattern showed it
  | standstill(Standstill)  // the value came to stay at one number
  | flicker                 // a value that stood still began to flicker
  | speedup                 // a slope got far steeper
  | new_rate                // a cycle now climbs or falls faster or slower

// What's known of how a piece ends.
pub type Ending =
  | plain
  | gave_way         // a cycle ended while its values still went up and down
  | last_move(Size)  // a slope creeps, and ends at this value unless it moves again

// A piece lasts until the next one begins. `mean`, `change` and `by` are from when it was last
// shaped.
pub data Piece {
  first: Size,
  shape: Shape = :unclear,
  step: Step? = none,  // from the value before it
  origin: Origin = :fitted,
  ending: Ending = :plain,
  // the first piece of its slope, which saves a search once it's settled
  slope_start: Size? = none,
  mean: F64 = 0.0,
  change: F64 = 0.0,
  by: Scale = Scale {},
}

pub fn Piece.begins_with_step(self) -> Bool { @step is not none }

pub fn Piece.is_stuck(self) -> Bool { @origin is :standstill(:stuck) }

// Returns whether it marks where a flicker began or ended, which no line would show.
pub fn Piece.is_marked(self) -> Bool { @origin is :flicker | :standstill(:after_flicker) }
