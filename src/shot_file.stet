// Reads a shot from JSON, and refuses one that doesn't make sense.
import json { Json }
import ./shot { Axis, Frame, FrameRate, Key, Limit, Position, Shot, Units, key_label }

pub data InvalidShot { message: Text }

type Name = Text where is_name(it), "must be printable and not blank"

data AxisEntry { name: Name, max_speed: F64, max_acceleration: F64 }
data KeyEntry { name: Name?, at: Map<Text, F64>, frame: Frame? }
data ShotFile { fps: FrameRate, axes: List<AxisEntry>, keys: List<KeyEntry> }

ShotFile is Json

fn is_name(text: Str) -> Bool {
  not text.is_blank() and text.chars.all(c => c >= ' ' and not c.is_unsafe_to_print())
}

pub fn parse(source: [u8]) -> Shot {
  file = json.decode_strict<ShotFile>(source) catch e { fail InvalidShot { message: "{e}" } }
  if file.axes.is_empty() {
    fail InvalidShot { message: "a shot needs at least one axis" }
  }

  if file.keys.is_empty() {
    fail InvalidShot { message: "a shot needs at least one key" }
  }

  check_axis_names(file)

  Shot {
    fps: file.fps,
    axes: file.axes.map(entry => read_axis(entry, file.keys)),
    keys: file.keys.map(entry => Key { name: entry.name, frame: entry.frame }),
  }
}

fn check_axis_names(file: ShotFile) {
  var names = Set<Text>()
  for axis in file.axes {
    if axis.name == "frame" {
      fail InvalidShot { message: "an axis can't be named \"frame\", as the first column is" }
    }

    if names.has(axis.name) {
      fail InvalidShot { message: "two axes are named \"{axis.name}\"" }
    }

    names.add(axis.name)
  }

  for index, key in file.keys {
    for name, _ in key.at {
      if not names.has(name) {
        fail InvalidShot { message: "{key_label(index, key.name)}: no axis is named \"{name}\"" }
      }
    }
  }
}

fn read_axis(entry: AxisEntry, keys: [KeyEntry]) -> Axis {
  var positions = List<Position>()
  for index, key in keys {
    subject = "{key_label(index, key.name)}: \"{entry.name}\""
    value = key.at.get(entry.name) else fail InvalidShot { message: "{subject} has no position" }
    position = to_position(value)
      else fail InvalidShot { message: "{subject} must be -1000000000 to 1000000000" }
    positions.push(position)
  }

  Axis {
    name: entry.name,
    max_speed: read_limit(entry.max_speed, "axis \"{entry.name}\": max_speed"),
    max_acceleration: read_limit(entry.max_acceleration, "axis \"{entry.name}\": max_acceleration"),
    keys: positions,
  }
}

fn read_limit(value: F64, subject: Str) -> Limit {
  to_limit(value) else fail InvalidShot { message: "{subject} must be 0.000000001 to 1000000000" }
}

fn to_position(value: F64) -> Position? {
  Position.of((try Units.from_float(value, :half_even)).units)
}

// A limit is rounded down, so that rounding never relaxes it.
fn to_limit(value: F64) -> Limit? { Limit.of((try Units.from_float(value, :down)).units) }
