const sample = `
  {"fps": 23.976,
  "axes": [{"name": "track", "max_speed": 0.3, "max_acceleration": 2},
           {"name": "pan", "max_speed": 45, "max_acceleration": 90}],
  "keys": [{"at": {"track": 0, "pan": -10.5}},
           {"name": "door", "at": {"pan": 20, "track": 1.1}, "frame": 96}]}
  `

// Returns why the sample is refused after one edit.
fn refusal(before: Str, after: Str) -> Text {
  _ = parse(sample.replace(before, after)) catch e { return e.message }
  "accepted"
}

test "a shot is read in ticks, with positions matched to axes by name" {
  read = parse(sample)
  expect read.fps == 23.976
  expect read.keys == [Key { name: none, frame: none }, Key { name: "door", frame: 96 }]
  expect read.axes[0] == Axis {
    name: "track",
    max_speed: 300_000_000,
    max_acceleration: 2_000_000_000,
    keys: [0, 1_100_000_000],
  }

  expect read.axes[1].keys == [-10_500_000_000, 20_000_000_000]
}

test "extra digits round a position to the nearest tick, and a limit down" {
  expect parse(sample.replace("1.1", "1.0999999999999999")).axes[0].keys[1] == 1_100_000_000
  expect parse(sample.replace("0.3", "0.2999999999")).axes[0].max_speed == 299_999_999
}

fn position_from(number: Str) -> Int { parse(sample.replace("1.1", number)).axes[0].keys[1] }
fn speed_from(number: Str) -> Int { parse(sample.replace("0.3", number)).axes[0].max_speed }

// These were once read as floats, which moved the mark and relaxed the limits.
test "a number keeps more digits than a float has" {
  expect position_from("9965200.250083861") == 9_965_200_250_083_861
  expect speed_from("999999999.999999999") == 999_999_999_999_999_999
  expect speed_from("0.29999999999999999") == 299_999_999
}

test "any position or limit is read exactly, with a point or an exponent" (
  position: Position,
  limit: Limit,
) {
  expect position_from("{Units.units(position)}") == position
  expect position_from("{Units.units(position)}4999") == position
  expect position_from("{position}e-9") == position
  expect speed_from("{Units.units(limit)}9999") == limit
}

test position_from {
  "0.0000000005"     => 0
  "0.00000000050001" => 1
  "0.00000000009"    => 0
  "-1.5e-9"          => -2
  "2.50E-9"          => 2
  "-0"               => 0
  "0e99999"          => 0
  "7e-99999"         => 0
  "-1e+9"            => -1_000_000_000_000_000_000
}

test "a position that's too large, or isn't a number, is refused" {
  expect refusal("1.1", each("1000000000.000000001", "-1000000000.0000000006", "9.9e9", "1e99999"))
    == `key 2 "door": "track" must be -1000000000 to 1000000000`
  expect refusal("1.1", each(`"1.1"`, `"NaN"`, "true")).contains("must be a number")
}

test "a mistake is refused with its place" {
  expect refusal(`"pan": 20, `, "") == `key 2 "door": "pan" has no position`
  expect refusal(`"pan": -10.5`, `"tilt": 1`) == `key 1: no axis is named "tilt"`
  expect refusal("1.1", "1e10") == `key 2 "door": "track" must be -1000000000 to 1000000000`
  expect refusal("45", each("0", "-1", "1e-10", "2e9"))
    == `axis "pan": max_speed must be 0.000000001 to 1000000000`
  expect refusal(`"name": "pan"`, `"name": "track"`) == `two axes are named "track"`
  expect refusal(`"pan"`, `"frame"`) == `an axis can't be named "frame", as the first column is`
  expect refusal("door", each(" ", `a\nb`)).contains("must be printable and not blank")
  expect refusal("96", each("-1", "1.5", "10000001")).contains("keys[1].frame")
  expect refusal(`"frame"`, `"farme"`).contains("farme")
  expect refusal("23.976", "0").contains("fps")
}

test "a shot needs an axis and a key" {
  expect parse(`{"fps": 24, "axes": [], "keys": [{"at": {}}]}`) fails InvalidShot { .. }
  expect parse(sample.cut_text(`"keys"`).0 + `"keys": []}`) fails InvalidShot {
    message: "a shot needs at least one key",
  }
}

test "`takes` is a whole number of frames, on a key that isn't the first and has no frame" {
  expect parse(sample.replace(`"frame"`, `"takes"`)).keys[1].takes == 96
  expect refusal(`"frame": 96`, `"takes": ` + each("-1", "1.5", "10000001"))
    .contains("keys[1].takes")
  expect refusal("96", `96, "takes": 96`)
    == `key 2 "door": a key can't have both "frame" and "takes"`
  expect refusal("-10.5}", `-10.5}, "takes": 0`) == `key 1: the first key can't have "takes"`
}

test "`hold` is a whole number of frames" {
  expect parse(sample.replace("96", `96, "hold": 0`)).keys[1]
    == Key { name: "door", frame: 96, hold: 0 }
  expect refusal("96", `96, "hold": ` + each("-1", "1.5", "10000001")).contains("keys[1].hold")
}
