// Times a cell by one axis's travel, and not by the path's own length.
//
// Between two keys that nearly touch, the path may be all but straight while its cubics still ease
// in and out. To cross at a steady speed, the energy has to cancel that easing far more exactly
// than a straight line across a cell can. So there one axis *leads*: its acceleration is constant
// in the cell, and the others follow it.

// An axis's first and second derivatives along the path, across one cell. These are Bernstein
// coefficients, so each curve stays between the least and the greatest of its own.
pub data Gearing { slopes: (F64, F64, F64), bends: (F64, F64) }

pub fn Gearing.top_bend(self) -> F64 { max(@bends.0.abs(), @bends.1.abs()) }

// The sizes of the leading axis's slopes, of which none is twice another or more.
pub type Lead { pub readonly first: F64, pub readonly middle: F64, pub readonly last: F64 }

// Returns none for an axis that's so near to turning back that it says little about the others.
pub fn Lead.of(gearing: Gearing) -> Lead? {
  (first, middle, last) = gearing.slopes
  (low, high) = (min(first, min(middle, last)), max(first, max(middle, last)))
  if not (high < 2.0 * low or low > 2.0 * high) { return none }
  Lead { first: first.abs(), middle: middle.abs(), last: last.abs() }
}

// Returns how far the lead travels for each unit of the path's length.
pub fn Lead.mean(self) -> F64 { (@first + @middle + @last) / 3.0 }

// Returns an axis's derivatives with respect to the lead's travel, which is `length` in this cell.
// They aren't polynomials, so this gives the corners of a box around them.
pub fn Lead.follow(self, gearing: Gearing, length: F64) -> List<Gearing> {
  (first, middle, last) =
    (gearing.slopes.0 / @first, gearing.slopes.1 / @middle, gearing.slopes.2 / @last)

  // By the quotient rule, the bend is this quadratic over `length` × the cube of the lead's slope.
  turns = [
    2.0 * @first * @middle * (middle - first),
    @first * @last * (last - first),
    2.0 * @middle * @last * (last - middle),
  ]

  var least = F64.infinity(), most = -F64.infinity()
  for turn in turns {
    for slope in [@first, @middle, @last] {
      bend = turn * @mean() / (length * slope.powi(3))
      (least, most) = (min(least, bend), max(most, bend))
    }
  }

  // A slope with such bends strays at most this far from a straight line.
  stray = (most - least) * length / 4.0
  var corners = List<Gearing>()
  for shift in [-stray, stray] {
    for bend in [least, most] {
      slopes = (first + shift, (first + last) / 2.0 + shift, last + shift)
      corners.push_unique(Gearing { slopes, bends: (bend, bend) })
    }
  }

  corners
}

// Returns the share of the cell's path that's behind once the lead has made `share` of its travel.
pub fn Lead.path_share(self, share: F64) -> F64 {
  (square, cube) = (@middle - @first, (@first - 2.0 * @middle + @last) / 3.0)
  var at = share
  for _ in 0..6 {  // Newton's method needs no more, as the slope changes so little.
    miss = ((cube * at + square) * at + @first) * at - share * @mean()
    at -= miss / ((3.0 * cube * at + 2.0 * square) * at + @first)
  }

  at
}
