// Parses the lines that clients send.
import ./dropping { Target }
import ./pace { Percent, Speed }
import ./runs { DriverCount, Overlaps, Settings }
import ./terms { Count, Micros, Name, Number, Rejection }
import ./traces { Payload, Request }

pub type Command = add(Addition) | change(Change) | query(Query) | drop(Target) | drive(Name)
pub data Addition { trace: Name, number: Number, request: Request, payload: Payload }

pub type Change =
  | create_trace(Name)
  | seal(Name, Count)
  | create_run(run: Name, trace: Name, settings: Settings)
  | steer(Name, Steering)
  | spread(Name)

pub type Steering =
  | set_breakpoint(Number)
  | clear_breakpoint(Number)
  | pause
  | continue_from(Number)
  | set_speed(Speed)

pub type Query = list_traces | list_runs | status(Name) | report(Name) | pending(Name)

pub type DriverMessage = begin(Number) | acknowledge(Acknowledgment) | ping
pub data Acknowledgment { number: Number, outcome: Name, took: Micros? }

pub fn parse_command(line: [u8]) -> Command {
  var words = Words { rest: line }
  command: Command = match words.next().utf8_lossy() {
    "TRACE" => :change(:create_trace(words.name()))
    "ADD" => :add(words.addition())
    "SEAL" => :change(:seal(words.name(), words.count()))
    "REPLAY" => :change(:create_run(words.name(), words.name(), words.settings()))
    "BREAK" => :change(:steer(words.name(), :set_breakpoint(words.number())))
    "CLEAR" => :change(:steer(words.name(), :clear_breakpoint(words.number())))
    "PAUSE" => :change(:steer(words.name(), :pause))
    "CONTINUE" => :change(:steer(words.name(), :continue_from(words.number())))
    "SPEED" => :change(:steer(words.name(), :set_speed(speed(words.next()))))
    "SPREAD" => :change(:spread(words.name()))
    "DROP" => :drop(words.target())
    "DRIVE" => :drive(words.name())
    "TRACES" => :query(:list_traces)
    "RUNS" => :query(:list_runs)
    "STATUS" => :query(:status(words.name()))
    "REPORT" => :query(:report(words.name()))
    "PENDING" => :query(:pending(words.name()))
    else => fail Rejection.unknown
  }

  words.finish()
  command
}

pub fn parse_addition(line: [u8]) -> Addition? {
  :add(addition) = (parse_command(line) catch _ { return none }) else return none
  addition
}

pub fn parse_driver_message(line: [u8], overlaps: Overlaps) -> DriverMessage {
  var words = Words { rest: line }
  message: DriverMessage = match words.next().utf8_lossy() {
    "BEGUN" if overlaps is :hold => :begin(words.number())
    "ACK" => :acknowledge(words.acknowledgment())
    "PING" => :ping
    else => fail Rejection.unknown
  }

  words.finish()
  message
}

// What's left of a line, whose words are separated by single spaces.
type Words { rest: [u8]? }

fn Words.next(edit self) -> [u8] {
  (word, rest) = (@rest else fail Rejection.bad).cut(' ')
  @rest = rest
  word
}

fn Words.finish(self) {
  if @rest is not none { fail Rejection.bad }
}

// A name is repeated in replies, so it can't hold a control character.
fn Words.name(edit self) -> Name {
  text = @next().utf8() else fail Rejection.bad
  if text.chars.any(char => char.is_unsafe_to_print() or char.is_space()) { fail Rejection.bad }
  Name.of(text) else fail Rejection.bad
}

fn digits(word: [u8]) -> Int { word.parse_digits(10) else fail Rejection.bad }

fn speed(word: [u8]) -> Speed {
  if word == "max" { return :max }
  percent = word.strip_suffix("%") else fail Rejection.bad
  :percent(Percent.of(digits(percent)) else fail Rejection.bad)
}

fn Words.number(edit self) -> Number { Number.of(digits(@next())) else fail Rejection.bad }
fn Words.count(edit self) -> Count { Count.of(digits(@next())) else fail Rejection.bad }
fn Words.micros(edit self) -> Micros { Micros.of(digits(@next())) else fail Rejection.bad }

// A payload is the rest of the line, whatever its bytes are.
fn Words.payload(edit self) -> Payload {
  rest = @rest.take() else return []
  Payload.of(copy rest) else fail Rejection.bad
}

fn Words.addition(edit self) -> Addition {
  (trace, number) = (@name(), @number())
  (session, start, finish, outcome) = (@name(), @micros(), @micros(), @name())
  if finish < start { fail Rejection.backward }
  request = Request { session, start, finish, outcome }
  Addition { trace, number, request, payload: @payload() }
}

fn Words.target(edit self) -> Target {
  match @next().utf8_lossy() {
    "TRACE" => :trace(@name())
    "RUN" => :run(@name())
    else => fail Rejection.bad
  }
}

fn Words.acknowledgment(edit self) -> Acknowledgment {
  (number, outcome) = (@number(), @name())
  Acknowledgment { number, outcome, took: if @rest is none { none } else { @micros() } }
}

// Reads the rest of the line, as words such as "drivers=4".
fn Words.settings(edit self) -> Settings {
  var settings = Settings {}
  while @rest is not none {
    (key, some(value)) = @next().cut('=') else fail Rejection.bad
    match key.utf8_lossy() {
      "speed" => settings.speed = speed(value)
      "tolerance" => settings.tolerance = Micros.of(digits(value)) else fail Rejection.bad
      "drivers" => settings.drivers = DriverCount.of(digits(value)) else fail Rejection.bad
      "overlaps" =>
        settings.overlaps = Overlaps.from_name(value.utf8_lossy()) else fail Rejection.bad
      else => fail Rejection.bad
    }
  }

  settings
}
