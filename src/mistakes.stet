// Why an input is refused.

// Says what's wrong with a value or a line. The caller knows where that was.
pub data Mistake { message: Text }

// Why a file is refused. There's no line if the fault is in the file as a whole.
pub data Problem { line: Int?, message: Text }
