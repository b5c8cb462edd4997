// What the operator asks for. Lengths and angles are counted in ticks, which are billionths of the
// axis's own unit, so that the rules about them can be checked exactly.

pub const max_ticks = 1_000_000_000_000_000_000

const max_noise_ticks = 1_000_000

// Times are worked out in floats, which can't place a frame precisely enough in a longer move.
pub const max_frame = 10_000_000

// A number as the operator writes it. Its smallest unit is a tick.
pub type Units = Decimal(9)

pub type Position = Int where -max_ticks <= it <= max_ticks
pub type Limit = Int where 1 <= it <= max_ticks
pub type Frame = Int where 0 <= it <= max_frame

// How many decimal places the rows are written with. The last of nine counts ticks.
pub const max_places = 9
pub type Places = Int where 0 <= it <= max_places

// Returns how many ticks the last of the places counts.
pub fn grain(places: Places) -> Int {
  claim result * pow10(places) == 1_000_000_000

  10.pow(max_places - places)
}

// Such a position can be written with that many places, and lose nothing.
pub fn fits(position: Position, places: Places) -> Bool { position % grain(places) == 0 }

pub type Thousandths = Decimal(3)
pub type FrameRate = Thousandths where 0 < it <= 1_000_000

pub data Axis {
  name: Text,
  max_speed: Limit,         // ticks per second
  max_acceleration: Limit,  // ticks per second squared
  keys: List<Position>,
}

// A key that has `frame` or `takes` is a mark.
pub data Key {
  name: Text?,
  frame: Frame?,
  takes: Frame? = none,  // frames since the crane left the last timed key
  hold: Frame? = none,   // frames to stay at rest on the key
}

pub fn Key.frames_held(self) -> Frame { @hold else 0 }

pub data Shot { fps: FrameRate, axes: List<Axis>, keys: List<Key> }
  where axes.size >= 1, keys.size >= 1, every axis in axes { axis.keys.size == keys.size }

// The same keys are marks in both, and no `frame` or `takes` is lower in `later`. Nothing else
// differs.
pub spec fn only_delays_marks(asked: Shot, later: Shot) -> Bool {
  later.fps == asked.fps
    and later.axes == asked.axes
    and later.keys.size == asked.keys.size
    and every index, key in asked.keys { is_same_or_later(key, later.keys[index]) }
}

pub spec fn is_same_or_later(asked: Key, later: Key) -> Bool {
  later.name == asked.name
    and later.hold == asked.hold
    and is_no_lower(asked.frame, later.frame)
    and is_no_lower(asked.takes, later.takes)
}

spec fn is_no_lower(asked: Frame?, later: Frame?) -> Bool {
  if asked is some(number) { later is some(offered) and offered >= number } else { later is none }
}

// An offer keeps every mark and hold, adds none, lowers no number, and raises at least one.
pub spec fn is_offer_for(asked: Shot, offer: Shot) -> Bool {
  only_delays_marks(asked, offer) and any index, key in asked.keys {
    (key.frame is some(frame) and offer.keys[index].frame is some(later) and later > frame)
      or (key.takes is some(frames) and offer.keys[index].takes is some(more) and more > frames)
  }
}

// Returns the distance between the axis's lowest and highest keys.
pub fn Axis.travel(self) -> Int {
  highest = @keys.max() else panic("a shot has a key")
  lowest = @keys.min() else panic("a shot has a key")
  highest - lowest
}

// Such an axis is taken to be standing still, with noise on its keys.
pub fn Axis.is_nearly_still(self) -> Bool {
  // No two of its keys are more than 0.001 apart.
  claim result == every one in @keys {
    every other in @keys { one - other <= 1_000_000 }
  }

  @travel() <= max_noise_ticks
}

pub fn Shot.really_moving_axes(self) -> List<Axis> {
  @axes.filter(axis => not axis.is_nearly_still())
}

// Returns what messages call a key, such as `key 2 "door"`. People count keys from 1.
pub fn key_label(index: Int, name: Text?) -> Text {
  if name is some(given) { "key {index + 1} \"{given}\"" } else { "key {index + 1}" }
}

pub fn Shot.is_timed(self, key: Int) -> Bool {
  key == 0
    or @keys[key].frame is not none
    or @keys[key].takes is not none
    or @keys[key].hold is not none
}

// Returns the mark that the way to a timed key is slowed for, if any.
pub fn Shot.mark_for(self, key: Int) -> Int? {
  if @keys[key].takes is not none { return key }
  key + try @keys[key..].find_where(later => later.frame is not none)
}

// The way to such a key gets a share of the frames before a later key's `frame`.
pub fn Shot.is_way_shared(self, key: Int) -> Bool {
  key > 0 and @keys[key].hold is not none and @mark_for(key) is some(mark) and mark > key
}

pub fn Shot.has_only_frames(self) -> Bool {
  @keys.all(key => key.takes is none and key.hold is none)
}

pub fn Shot.label(self, key: Int) -> Text { key_label(key, @keys[key].name) }

pub fn Shot.frames_per_second(self) -> F64 { F64(@fps.units) / 1000.0 }
