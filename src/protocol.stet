// The lines that clients send and are sent. README.md describes them.
import ./actuator { Actuator, ActuatorAtRest, Limits, Position, Speed }
import ./curve { StepTicks }
import ./lab { Briefing, RunId }
import ./motion { Delay, GuessTicks, Mode, Pace, Request }
import ./run { Accepted, Force, Step, Timing }

pub const max_line_size = 512

// The number after `name=` in a line's words.
spec fn declared(words: [[u8]], name: Str) -> Int? {
  opaque
  word = try words.first_where(word => word.cut('=').0 == name)
  parsed_int(try word.cut('=').1)
}

// Whether these are what the line declares. Its speed is rounded down to a distance for each tick,
// and its acceleration to a change of that distance.
pub spec fn declares(line: Str, actuator: Actuator, pace: Pace) -> Bool {
  words = line.word_list()
  per_tick = actuator.limits.max_per_tick
  declared(words, "position") == actuator.position
    and declared(words, "low") == actuator.limits.low
    and declared(words, "high") == actuator.limits.high
    and declared(words, "step") == pace.step_ticks
    and declared(words, "guess") == pace.guess_ticks
    and declared(words, "speed") is some(speed)
    and declared(words, "rate") is some(rate)
    and per_tick * rate <= speed < (per_tick + 1) * rate
    and match actuator.limits.max_change {
      none => not words.any(word => word.cut('=').0 == "accel")
      some(limit) => declared(words, "accel") is some(accel)
        and limit * rate * rate <= accel < (limit + 1) * rate * rate
    }
}

// Reads the rig's declaration. Its fields may be in any order, but each has to be there once, apart
// from `accel`, which may be left out.
pub fn parse_start(line: Str) -> (ActuatorAtRest, Pace)? {
  claim if result is some((actuator, pace)) { declares(line, actuator, pace) }

  words = line.words().list()
  has_accel = words.any(word => word.cut('=').0 == "accel")
  if words is not ["start", ..] or words.size != (if has_accel { 9 } else { 8 }) { return none }
  ticks_per_second = try field(words, "rate")
  if ticks_per_second < 1 { return none }
  limits = Limits {
    low: try Position.of(try field(words, "low")),
    high: try Position.of(try field(words, "high")),
    max_per_tick: try speed_per_tick(try Speed.of(try field(words, "speed")), ticks_per_second),
    max_change: if has_accel {
      try change_per_tick(try Speed.of(try field(words, "accel")), ticks_per_second)
    } else {
      none
    },
  }

  pace = Pace {
    step_ticks: try StepTicks.of(try field(words, "step")),
    guess_ticks: try GuessTicks.of(try field(words, "guess")),
  }

  (try Actuator.at(try Position.of(try field(words, "position")), limits), pace)
}

fn field(words: [Str], name: Str) -> Int? {
  claim if result is some(value) { declared(words, name) == value }

  for word in words {
    (key, value) = word.cut('=')
    if key == name { return (try value).to_int() }
  }

  none
}

fn speed_per_tick(per_second: Speed, ticks_per_second: Int) -> Speed? {
  require ticks_per_second >= 1
  claim (result is none) == (per_second < ticks_per_second)
  claim if result is some(per_tick) {
    per_tick * ticks_per_second <= per_second < (per_tick + 1) * ticks_per_second
  }

  Speed.of(per_second / ticks_per_second)
}

// The square of a rate may not fit in an Int, so this divides twice.
fn change_per_tick(per_second_squared: Speed, ticks_per_second: Int) -> Speed? {
  require ticks_per_second >= 1
  spec square = ticks_per_second * ticks_per_second
  claim (result is none) == (per_second_squared < square)
  claim if result is some(limit) { limit * square <= per_second_squared < (limit + 1) * square }

  Speed.of(per_second_squared / ticks_per_second / ticks_per_second)
}

pub type RigCommand = tick(number: Size) | force(tick: Size, force: Force)

pub fn parse_rig_command(line: Str) -> RigCommand? {
  spec words = line.word_list()
  claim match result {
    some(:tick(number)) => words is ["tick", a] and parsed_int(a) == number
    some(:force(tick, force)) =>
      words is ["force", a, b] and parsed_int(a) == tick and parsed_int(b) == force
    none => true
  }

  match line.words().list() {
    ["tick", number] => :tick(try parse_number(number))
    ["force", tick, force] => :force(try parse_number(tick), try force.to_int())
    else => none
  }
}

pub type ModelCommand = join(RunId?) | step(number: Size, request: Request) | report(RunId?)

pub fn parse_model_command(line: Str) -> ModelCommand? {
  spec words = line.word_list()
  claim match result {
    some(:step(number, Request { target, is_stop: false })) =>
      words is ["step", a, b] and parsed_int(a) == number and parsed_int(b) == target
    some(:step(number, Request { target, is_stop: true })) =>
      words is ["step", a, b, "stop"] and parsed_int(a) == number and parsed_int(b) == target
    some(:join(none)) => words is ["join"]
    some(:join(some(id))) => words is ["join", a] and parsed_int(a) == id
    some(:report(none)) => words is ["report"]
    some(:report(some(id))) => words is ["report", a] and parsed_int(a) == id
    none => true
  }

  match line.words().list() {
    ["join"] => :join(none)
    ["join", id] => :join(try parse_number(id))
    ["step", number, target] =>
      :step(try parse_number(number), Request { target: try target.to_int(), is_stop: false })
    ["step", number, target, "stop"] =>
      :step(try parse_number(number), Request { target: try target.to_int(), is_stop: true })
    ["report"] => :report(none)
    ["report", id] => :report(try parse_number(id))
    else => none
  }
}

fn parse_number(word: Str) -> Size? { Size.of(try word.to_int()) }

// The claims on what's sent call these writers, so each writer claims its own text. Otherwise a
// slip in one would be in those claims too.
pub fn target_line(tick: Size, target: Position, mode: Mode) -> Text {
  claim result == "target {tick} {target} {mode.name}\n"

  "target {tick} {target} {mode.name}\n"
}

pub fn briefing_line(briefing: Briefing) -> Text {
  Briefing { id, next_step, actuator, pace } = briefing
  travel = "position={actuator.position} low={actuator.limits.low} high={actuator.limits.high}"
  "run {id} next={next_step} {travel} step={pace.step_ticks} guess={pace.guess_ticks}\n"
}

pub fn force_line(number: Size, step: Step, timing: Timing?) -> Text {
  spec figures = "{delay_fields(step.delay)}{timing_fields(timing)}"
  claim result == "force {number} {step.force} tick={step.tick} {figures}\n"

  start = "force {number} {step.force} tick={step.tick}"
  "{start} {delay_fields(step.delay)}{timing_fields(timing)}\n"
}

pub fn guess_line(number: Size, guess: Accepted) -> Text {
  claim result == "guess {number} target={guess.request.target} {delay_fields(guess.delay)}\n"

  "guess {number} target={guess.request.target} {delay_fields(guess.delay)}\n"
}

fn delay_fields(delay: Delay) -> Text {
  claim result
    == "guessed={delay.guessed_ticks} held={delay.held_ticks} error={delay.error} gap={delay.gap}"

  "guessed={delay.guessed_ticks} held={delay.held_ticks} error={delay.error} gap={delay.gap}"
}

fn timing_fields(timing: Timing?) -> Text {
  claim if timing is some(kept) {
    result == " stride={kept.stride} behind={kept.behind}"
  } else {
    result == ""
  }

  Timing { stride, behind } = timing else return ""
  " stride={stride} behind={behind}"
}

// What ends a report's totals, if its run keeps time.
pub fn behind_field(total: Size?) -> Text {
  claim if total is some(ticks) { result == " behind={ticks}" } else { result == "" }

  if total is some(ticks) { " behind={ticks}" } else { "" }
}
