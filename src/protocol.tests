import ./motion { pass_at, stop_at }

const declaration = "start position=7 low=-50 high=80 speed=2999 rate=1000 step=4 guess=6"

test "a declaration's speed is rounded down to a whole distance for each tick" {
  (actuator, pace) = parse_start(declaration) else panic("it was refused")
  expect actuator.position == 7
  expect actuator.limits == Limits { low: -50, high: 80, max_per_tick: 2 }
  expect pace == Pace { step_ticks: 4, guess_ticks: 6 }
}

test "a declaration's fields may be in any order" {
  reordered = "start guess=6 step=4 rate=1000 speed=2999 high=80 low=-50 position=7"
  expect parse_start(reordered) == parse_start(declaration)
}

test "any declaration that makes sense is accepted as written" (
  places: [Position; 3],
  speeds: [Speed; 2],
  pace: Pace,
) {
  [low, position, high] = places.sorted() else panic("there are three")
  [rate, speed] = speeds.sorted() else panic("there are two")
  rig = "position={position} low={low} high={high} speed={speed} rate={rate}"
  (actuator, read_pace) = parse_start("start {rig} step={pace.step_ticks} guess={pace.guess_ticks}")
    else panic("it was refused")
  expect actuator.position == position and read_pace == pace
  expect actuator.limits == Limits { low, high, max_per_tick: speed / rate }
}

test "a declaration that's incomplete or makes no sense is refused" {
  (good, bad) = each(
    ("position=7", "position=81"),
    ("low=-50", "low=-100000000001"),
    ("speed=2999", "speed=999"),
    ("speed=2999 rate=1000", "speed=-2999 rate=-1000"),
    ("rate=1000", "rate=0"),
    ("step=4", "step=0"),
    ("step=4", "step=4.5"),
    ("guess=6", "guess=-1"),
    ("guess=6", ""),
    ("guess=6", "step=4"),
    ("guess=6", "guess=6 high=90"),
  )
  expect parse_start(declaration.replace(good, bad)) is none
}

test "an acceleration may be in any place, and is rounded down to a limit for each tick" {
  (accel, limit) =
    each((1_000_000, 1), (1_999_999, 1), (2_000_000, 2), (1_000_000_000_000, 1_000_000))
  var words: List<Text> = declaration.words().map(word => "{word}")
  words.insert(each(1..=8), "accel={accel}")
  (actuator, _) = parse_start(words.join(" ")) else panic("it was refused")
  expect actuator.limits == Limits { low: -50, high: 80, max_per_tick: 2, max_change: limit }
}

test "the rig's lines hold whole numbers" {
  expect parse_rig_command("tick 3") == :tick(3)
  expect parse_rig_command("force 3 -20") == :force(3, -20)
  expect parse_rig_command(each("", "tick -1", "force 3", "force 3 NaN", "force 3 1.5")) is none
}

test "a command's numbers are read exactly, whatever their size" (number: Size, value: Int) {
  expect parse_rig_command("tick {number}") == :tick(number)
  expect parse_rig_command("force {number} {value}") == :force(number, value)
  expect parse_model_command("step {number} {value}") == :step(number, pass_at(value))
  expect parse_model_command("step {number} {value} stop") == :step(number, stop_at(value))
  expect parse_model_command("join {number}") == :join(number)
  expect parse_model_command("report {number}") == :report(number)
}
