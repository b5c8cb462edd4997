// Reads a shot from JSON, and refuses one that doesn't make sense.
import decimal
import json { Json }
import ./shot { Axis, Frame, FrameRate, Key, Limit, Position, Shot, Units, key_label }

pub data InvalidShot { message: Text }

type Name = Text where is_name(it), "must be printable and not blank"

// A number as it was written.
type Number = json.RawJson where decimal.split(it.text()) is not none, "must be a number"

data AxisEntry { name: Name, max_speed: Number, max_acceleration: Number }
data KeyEntry { name: Name?, at: Map<Text, Number>, frame: Frame?, takes: Frame?, hold: Frame? }
data ShotFile { fps: FrameRate, axes: List<AxisEntry>, keys: List<KeyEntry> }

ShotFile is Json

fn is_name(text: Str) -> Bool {
  not text.is_blank() and text.chars.all(c => c >= ' ' and not c.is_unsafe_to_print())
}

// The axis has the entry's name and limits, and the position that each key gives for that name.
spec fn is_axis_of(axis: Axis, entry: AxisEntry, keys: [KeyEntry]) -> Bool {
  axis.name == entry.name
    and axis.max_speed == to_limit(entry.max_speed)
    and axis.max_acceleration == to_limit(entry.max_acceleration)
    and axis.keys.size == keys.size
    and every index, key in keys {
      key.at.get(entry.name) is some(value) and axis.keys[index] == to_position(value)
    }
}

spec fn is_shot_of(read: Shot, file: ShotFile) -> Bool {
  read.fps == file.fps
    and read.axes.size == file.axes.size
    and read.keys.size == file.keys.size
    and (every index, entry in file.axes { is_axis_of(read.axes[index], entry, file.keys) })
    and every index, entry in file.keys {
      read.keys[index].name == entry.name
        and read.keys[index].frame == entry.frame
        and read.keys[index].takes == entry.takes
        and read.keys[index].hold == entry.hold
    }
}

pub fn parse(source: [u8]) -> Shot {
  // The shot has the file's frame rate, axes, limits, keys, marks and holds, in the file's order.
  // - Turning a number's digits into ticks is only tested.
  claim if succeeds {
    json.decode_strict<ShotFile>(source) returns file and is_shot_of(result, file)
  }

  file = json.decode_strict<ShotFile>(source) catch e { fail InvalidShot { message: "{e}" } }
  if file.axes.is_empty() {
    fail InvalidShot { message: "a shot needs at least one axis" }
  }

  if file.keys.is_empty() {
    fail InvalidShot { message: "a shot needs at least one key" }
  }

  check_axis_names(file)
  check_takes(file.keys)

  Shot {
    fps: file.fps,
    axes: file.axes.map(entry => read_axis(entry, file.keys)),
    keys: file.keys.map(entry => Key {
      name: entry.name,
      frame: entry.frame,
      takes: entry.takes,
      hold: entry.hold,
    }),
  }
}

fn check_axis_names(file: ShotFile) {
  var names = Set<Text>()
  for axis in file.axes {
    if axis.name == "frame" {
      fail InvalidShot { message: "an axis can't be named \"frame\", as the first column is" }
    }

    if names.has(axis.name) {
      fail InvalidShot { message: "two axes are named \"{axis.name}\"" }
    }

    names.add(axis.name)
  }

  for index, key in file.keys {
    for name, _ in key.at {
      if not names.has(name) {
        fail InvalidShot { message: "{key_label(index, key.name)}: no axis is named \"{name}\"" }
      }
    }
  }
}

fn check_takes(keys: [KeyEntry]) {
  for index, key in keys {
    if key.takes is none { continue }
    label = key_label(index, key.name)
    if index == 0 {
      fail InvalidShot { message: "{label}: the first key can't have \"takes\"" }
    }

    if key.frame is not none {
      fail InvalidShot { message: "{label}: a key can't have both \"frame\" and \"takes\"" }
    }
  }
}

fn read_axis(entry: AxisEntry, keys: [KeyEntry]) -> Axis {
  claim if succeeds { is_axis_of(result, entry, keys) }

  var positions = List<Position>()
  for index, key in keys {
    subject = "{key_label(index, key.name)}: \"{entry.name}\""
    value = key.at.get(entry.name) else fail InvalidShot { message: "{subject} has no position" }
    position = to_position(value)
      else fail InvalidShot { message: "{subject} must be -1000000000 to 1000000000" }
    positions.push(position)
  }

  Axis {
    name: entry.name,
    max_speed: read_limit(entry.max_speed, "axis \"{entry.name}\": max_speed"),
    max_acceleration: read_limit(entry.max_acceleration, "axis \"{entry.name}\": max_acceleration"),
    keys: positions,
  }
}

fn read_limit(value: Number, subject: Str) -> Limit {
  to_limit(value) else fail InvalidShot { message: "{subject} must be 0.000000001 to 1000000000" }
}

fn to_position(value: Number) -> Position? { to_ticks(value, :half_even) }

// A limit is rounded down, so that rounding never relaxes it.
fn to_limit(value: Number) -> Limit? { Limit.of(try to_ticks(value, :toward_zero)) }

type Rounding = half_even | toward_zero

// This works on the digits as they're written, since a float can't hold all nineteen of them.
fn to_ticks(value: Number, rounding: Rounding) -> Position? {
  written = try decimal.split(value.text())
  (digits, scale) = written.significant()
  whole_digits = digits.size + scale + Units.places
  if whole_digits < 0 { return 0 }
  if whole_digits > 19 { return none }

  kept = digits.first_bytes(whole_digits)
  ticks = try Position.of(try "0{kept.pad_end(whole_digits, '0')}".to_int())
  dropped = digits[kept.size..]
  rounds_up = rounding == :half_even and (dropped > "5" or (dropped == "5" and ticks % 2 == 1))
  size = if rounds_up { ticks + 1 } else { ticks }
  Position.of(if written.is_negative { -size } else { size })
}
