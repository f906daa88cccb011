// Rows and takes as pitches in cents, for the tests of alignment.
import ./alignment { Alignment, Heard, align }

pub const rising: List<Int> = List.filled_by(37, place => 100 * place)

pub fn heard(cents: Int) -> Heard? { Heard { cents, may_be_octave_up: true } }

// A take with a strong fundamental, which can't be a pipe an octave up.
pub fn strong(cents: Int) -> Heard? { Heard { cents, may_be_octave_up: false } }

// Shows each take's place, with * for a slip and < if it's out of turn, or - if it has no name.
pub fn shown(aligned: Alignment) -> Text {
  aligned.names
    .map(name => match name {
      some(named) if named.is_out_of_turn => "{named.place}<"
      some(named) if named.slip is not :exact => "{named.place}*"
      some(named) => "{named.place}"
      none => "-"
    })
    .join(" ")
}

pub fn named(cents: [Int], pipes: [Int] = rising) -> Text { shown(align(cents.map(heard), pipes)) }

pub fn strongly_named(cents: [Int], pipes: [Int]) -> Text { shown(align(cents.map(strong), pipes)) }

pub type Layout = up | down | sides

pub fn Layout.pipes(self) -> List<Int> {
  match self {
    :up => rising
    :down => rising.reversed()
    :sides =>
      rising.filter(pipe => pipe % 200 == 0) + rising.reversed().filter(pipe => pipe % 200 != 0)
  }
}

pub fn is_overtone(cents_above: Int) -> Bool {
  [1200, 1902, 2400].any(interval => (cents_above - interval).abs() <= 70)
}

pub type Error = Int where -20 <= it <= 20
pub type Drift = Int where -25 <= it <= 25
pub type Gap = Int where 0 <= it <= 3
pub type SmallError = Int where -12 <= it <= 12
