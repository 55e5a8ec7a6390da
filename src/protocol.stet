// Parses the lines that clients send.
import ./terms { Name, Rejection }

pub type Command = create_trace(Name) | list_traces

pub fn parse_command(line: [u8]) -> Command {
  var words = Words { rest: line }
  command: Command = match words.next().utf8_lossy() {
    "TRACE" => :create_trace(words.name())
    "TRACES" => :list_traces
    else => fail Rejection.unknown
  }

  words.finish()
  command
}

// What's left of a line, whose words are separated by single spaces.
type Words { rest: [u8]? }

fn Words.next(edit self) -> [u8] {
  (word, rest) = (@rest else fail Rejection.bad).cut(' ')
  @rest = rest
  word
}

fn Words.finish(self) {
  if @rest is not none { fail Rejection.bad }
}

// A name is repeated in replies, so it can't hold a control character.
fn Words.name(edit self) -> Name {
  text = @next().utf8() else fail Rejection.bad
  if text.chars.any(char => char.is_unsafe_to_print() or char.is_space()) { fail Rejection.bad }
  Name.of(text) else fail Rejection.bad
}
