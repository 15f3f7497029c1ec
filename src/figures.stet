// How figures and places are written, in a file, a report or a refusal.
import ./lows { Level }

pub type Thousandths = Decimal(3)

// Rounds down, so that 4.996 doesn't look as if it met a limit of 5.
pub fn level_text(level: Level) -> Text { "{level / 1000}.{(level % 1000 / 10).zero_pad(2)}" }

pub fn metres_text(metres: Int) -> Text { "{metres.with_commas()} m" }

pub fn place_text(reach: Str, start: Int, end: Int) -> Text {
  "{reach} {start.with_commas()}-{end.with_commas()} m"
}
