// Draws the tail for a balloon at a given place: a straight triangle that aims at the speaker.
// A link is drawn much the same way, with a tail's base at each end.
import vectors { vec2 }
import ./gaps { Vector, nearest_point, radius_along, to_rim, vector }
import ./geometry { Ellipse, Point }
import ./outline { Outline }
import ./page { Page, Speech, min_detail }
import ./rules { Link, Tail }
import ./sizes { Sizes }
import ./verify

// Rounding may spoil a tail or a link that's shorter than this.
pub const safe_length = 3.0

// A tail can't go all the way to a speaker who's in a face or off the panel. `barriers` are the
// outlines that it has to stop at.
pub type Target { speaker: Point, barriers: List<Outline> }

pub fn Target.new(page: Page, speech: Speech) -> Target {
  var barriers = page.faces.filter(face => face.side_includes(:inside, speech.speaker))
  border = speech.panel.outline
  if border.side_includes(:outside, speech.speaker) { barriers.push(border) }
  Target { speaker: speech.speaker, barriers }
}

pub data Aim {
  tail: Tail?,     // None if there's no room for one.
  length: F64,     // From the rim to the tip, and negative if the balloon is too close.
  shortfall: F64,  // From the tip to the speaker.
}

// A tail that would end in or near `halo` stops closer than usual, to get as far again beyond it.
pub fn Target.aim_from(
  self,
  page: Page,
  sizes: Sizes,
  ellipse: Ellipse,
  halo: Ellipse? = none,
) -> Aim {
  center = vector(ellipse.center)
  path = vector(@speaker) - center
  direction = path.normalize() else vec2(0.0, 1.0)
  open = path.length() * @open_fraction(center, path)
  rim = radius_along(ellipse, direction)
  var reach = open - sizes.stop_short()
  if halo is some(outer) {
    ample = 2.0 * radius_along(outer, direction) - rim
    reach = ample.clamp(reach, open - F64(min_detail) / 2.0)
  }

  length = reach - rim
  var tail = pointing(ellipse, direction, reach, sizes)
  if length <= 0.0 or (tail is some(drawn) and not verify.is_attached(page, ellipse, drawn)) {
    tail = none
  }

  Aim { tail, length, shortfall: path.length() - reach }
}

// How much of the path comes before the first barrier.
fn Target.open_fraction(self, start: Vector, path: Vector) -> F64 {
  var fraction = 1.0
  for barrier in @barriers {
    for index, corner in barrier.corners {
      offset = vector(corner) - start
      edge = vector(barrier.corner_after(index)) - vector(corner)
      slant = path.cross(edge)
      if slant == 0.0 or not (0.0 <= offset.cross(path) / slant <= 1.0) { continue }
      hit = offset.cross(edge) / slant
      if 0.0 <= hit < fraction { fraction = hit }
    }
  }

  fraction
}

fn pointing(ellipse: Ellipse, direction: Vector, reach: F64, sizes: Sizes) -> Tail? {
  Tail {
    base: try base_facing(ellipse, direction, base_width(ellipse, sizes)),
    tip: try nearest_point(vector(ellipse.center) + direction.scale(reach)),
  }
}

pub data Bridge {
  link: Link?,  // None if there's no room for one.
  length: F64,  // From rim to rim, and negative if the balloons overlap.
}

// The link runs along the line between the centers.
pub fn bridge(page: Page, sizes: Sizes, previous: Ellipse, own: Ellipse) -> Bridge {
  path = vector(own.center) - vector(previous.center)
  direction = path.normalize() else vec2(0.0, 1.0)
  length = path.length() - radius_along(previous, direction) - radius_along(own, direction)
  var link = joining(previous, own, direction, sizes)
  if link is some(drawn) and not verify.is_linked(page, previous, own, drawn) { link = none }
  Bridge { link, length }
}

fn joining(previous: Ellipse, own: Ellipse, direction: Vector, sizes: Sizes) -> Link? {
  width = min(base_width(previous, sizes), base_width(own, sizes))
  [right, left] = try base_facing(own, direction.scale(-1.0), width)
  Link { from: try base_facing(previous, direction, width), to: [left, right] }
}

// Rounding the corners can add up to two units to the base.
fn base_width(ellipse: Ellipse, sizes: Sizes) -> F64 {
  F64(min(sizes.tail_width - 2, min(ellipse.rx, ellipse.ry)))
}

fn base_facing(ellipse: Ellipse, direction: Vector, width: F64) -> [Point; 2]? {
  center = vector(ellipse.center)
  left = direction.perpendicular().scale(width / 2.0)
  right = left.scale(-1.0)
  root = direction.scale(min(to_rim(ellipse, left, direction), to_rim(ellipse, right, direction)))

  // Rounding toward the center keeps a corner inside the ellipse.
  [
    try nearest_point(center + (root + left).map(value => value.trunc())),
    try nearest_point(center + (root + right).map(value => value.trunc())),
  ]
}
