// Why a file, or what's asked of it, is refused. `line` is none if no one line is at fault.
pub data Mistake { line: Int?, message: Text }
