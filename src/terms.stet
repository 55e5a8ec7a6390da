// The plain values that every module shares.

// The name of a trace, a run, a session or an outcome.
pub type Name = Text where 1 <= it.size <= 255

// Why a command was rejected. The client gets "ERR" and the case's name.
pub type Rejection =
  | unknown  // There's no such command.
  | bad      // An argument is missing, extra, malformed or out of range.
  | exists   // That name is taken.
  | full     // There's no room for more.
