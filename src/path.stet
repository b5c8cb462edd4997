// Fits a smooth path through the keys: a monotone cubic for each axis (Fritsch and Butland's).
// An ordinary spline would swing beyond its keys, and could put the camera through the floor.
// The path depends on the keys alone, so a change to a limit or a mark never changes the framing.
import ./shot { Axis, Shot }

// One axis's way from a key to the next, in ticks, as `part` goes from 0 to 1.
pub data Cubic { rise: F64, start_slope: F64, end_slope: F64 }

// The path from a key to the next. Its length is 0 if the two are at the same place.
pub data Segment {
  length: F64,
  axes: List<Cubic>,
  is_nearly_still: Bool = false,  // Only nearly still axes move here.
}

fn Cubic.square_term(self) -> F64 { 3.0 * @rise - 2.0 * @start_slope - @end_slope }
fn Cubic.cube_term(self) -> F64 { @start_slope + @end_slope - 2.0 * @rise }

pub fn Cubic.offset(self, part: F64) -> F64 {
  ((@cube_term() * part + @square_term()) * part + @start_slope) * part
}

// The first derivative of `offset`.
pub fn Cubic.slope(self, part: F64) -> F64 {
  (3.0 * @cube_term() * part + 2.0 * @square_term()) * part + @start_slope
}

// The second derivative of `offset`.
pub fn Cubic.bend(self, part: F64) -> F64 { 6.0 * @cube_term() * part + 2.0 * @square_term() }

// The crane is at rest on a repeated key, and on one where the axes that really move begin or end
// a wait for the others.
pub fn stops_between(before: Segment, after: Segment) -> Bool {
  before.length == 0.0 or after.length == 0.0 or before.is_nearly_still != after.is_nearly_still
}

pub fn Segment.moving_axes(self) -> List<Int> {
  List.filled_by(@axes.size, axis => axis).filter(axis => @axes[axis].rise != 0.0)
}

// The axes that really move shape the path. Where they all wait, the nearly still ones have a path
// of their own. To each of those two paths, the other's segments are repeated keys.
pub fn fit(shot: Shot) -> List<Segment> {
  claim result.size == shot.keys.size - 1
  claim every segment in result { segment.axes.size == shot.axes.size }

  // An axis that really moves is fitted to the lengths that such axes give by themselves.
  claim every index, axis in shot.axes {
    if not axis.is_nearly_still() {
      every segment in 0..shot.keys.size - 1 {
        identical(
          result[segment].axes[index],
          fit_cubic(axis, segment_lengths(shot.really_moving_axes(), shot.keys.size - 1), segment),
        )
      }
    }
  }

  count = shot.axes[0].keys.size - 1  // This reads the axes alone, for `timing_has_no_say`.
  moving_lengths = segment_lengths(shot.really_moving_axes(), count)
  var still_lengths = segment_lengths(shot.axes, count)
  for segment, edit length in still_lengths {
    if moving_lengths[segment] > 0.0 { length = 0.0 }
  }

  cubics = shot.axes.map(axis => fit_axis(axis, moving_lengths, still_lengths))
  List.filled_by(count, segment => Segment {
    length: max(moving_lengths[segment], still_lengths[segment]),
    axes: cubics.map(of_axis => of_axis[segment]),
    is_nearly_still: still_lengths[segment] > 0.0,
  })
}

// A nearly still axis never changes the path of the axes that really move. If two shots have the
// same such axes, each of those gets the very same cubics in both, whatever else is in the shots.
pub proof fn noise_has_no_say(one: Shot, other: Shot, in_one: Size, in_other: Size, segment: Size) {
  require one.really_moving_axes() == other.really_moving_axes()
  require in_one < one.axes.size, in_other < other.axes.size, segment < one.keys.size - 1
  require one.axes[in_one] == other.axes[in_other], not one.axes[in_one].is_nearly_still()

  claim if fit(one) returns one_path and fit(other) returns other_path {
    identical(one_path[segment].axes[in_one], other_path[segment].axes[in_other])
  }
}

// Holds and marks never change the path. Two shots with the same axes get the very same segments.
pub proof fn timing_has_no_say(one: Shot, other: Shot) {
  require one.axes == other.axes

  claim if fit(one) returns one_path and fit(other) returns other_path {
    identical(one_path, other_path)
  }
}

fn rise(axis: Axis, segment: Int) -> F64 { F64(axis.keys[segment + 1] - axis.keys[segment]) }

// Each axis counts as a share of its own travel, since meters and degrees can't be added up.
fn segment_lengths(axes: [Axis], count: Int) -> List<F64> {
  var lengths = List.filled(count, 0.0)
  for axis in axes {
    travel = F64(axis.travel())
    if travel == 0.0 { continue }
    for segment, edit length in lengths { length = length.hypot(rise(axis, segment) / travel) }
  }

  lengths
}

fn fit_axis(axis: Axis, moving_lengths: [F64], still_lengths: [F64]) -> List<Cubic> {
  is_nearly_still = axis.is_nearly_still()
  List.filled_by(moving_lengths.size, segment => {
    is_on_own_path = is_nearly_still and still_lengths[segment] > 0.0
    fit_cubic(axis, if is_on_own_path { still_lengths } else { moving_lengths }, segment)
  })
}

fn fit_cubic(axis: Axis, lengths: [F64], segment: Int) -> Cubic {
  Cubic {
    rise: rise(axis, segment),
    start_slope: slope_beside(axis, lengths, segment, neighbor: segment - 1),
    end_slope: slope_beside(axis, lengths, segment, neighbor: segment + 1),
  }
}

// Returns the slope of a segment's cubic at the key that it shares with a neighbor.
fn slope_beside(axis: Axis, lengths: [F64], segment: Int, neighbor: Int) -> F64 {
  own_rise = rise(axis, segment)

  // The crane is at rest at both ends and at a repeated key, so there's no slope to match.
  if not 0 <= neighbor < lengths.size or lengths[neighbor] == 0.0 { return own_rise }

  other_rise = rise(axis, neighbor)
  if own_rise * other_rise <= 0.0 { return 0.0 }  // The axis turns back or pauses here.

  // A harmonic mean with these weights is under three times the gentler slope, which is what keeps
  // both cubics monotone.
  (own, other) = (lengths[segment], lengths[neighbor])
  own * 3.0 * (own + other)
    / ((own + 2.0 * other) * own / own_rise + (other + 2.0 * own) * other / other_rise)
}
