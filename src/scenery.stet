// The things that roll across the stage, from right to left.
import ./geometry { Point, floor_y, point }
import ./skeleton { Bone }

// Things are drawn at the nearest whole pixel, so the stage's first column begins here.
const left_edge = -0.5

pub type Material = hedge | brick | books | planks | bells | gravestone

// A flat is a panel as tall as the stage, solid everywhere but at its gap.
pub data Flat {
  material: Material,
  x: F64,
  half_width: F64 = 3.0,
  // The first and last open pixels. A gap may run past the top or the bottom of the stage.
  gap_top: F64,
  gap_bottom: F64,
  // How far the gap rises and sinks as the flat rolls.
  sway: F64 = 0.0,
  // How many more dangling bones can snag on it. The rest get dragged through the gap.
  nails: Size = 2,
}

pub fn window(material: Material, x: F64, center_y: F64, half_gap: F64) -> Flat {
  Flat { material, x, gap_top: center_y - half_gap, gap_bottom: center_y + half_gap }
}

pub fn gravestone(x: F64) -> Flat {
  Flat { material: :gravestone, x, half_width: 2.0, gap_top: -floor_y, gap_bottom: floor_y - 5.0 }
}

pub fn Flat.has_left_stage(self) -> Bool { @x + @half_width < left_edge }

// Returns the first and last open pixels, as they are now.
pub fn Flat.gap(self) -> (F64, F64) {
  lift = @sway * (@x / 14.0).sin()
  (@gap_top + lift, @gap_bottom + lift)
}

// Returns how far a box would have to move to get clear of the flat, either by going across or by
// going up or down into the gap. It's none if the box is clear already. The way across leads back
// to the side of `from_x`, if that's given, even once the box is more than halfway through.
pub fn Flat.way_out(self, center: Point, extent: Point, from_x: F64? = none) -> Point? {
  reach = @half_width + extent.x + 0.5
  across = center.x - @x
  (top, bottom) = @gap()
  too_high = top - (center.y - extent.y)
  too_low = min(center.y + extent.y, floor_y) - bottom
  if across.abs() >= reach or (too_high <= 0.0 and too_low <= 0.0) { return none }
  Point {
    x: if (from_x else center.x) < @x { -reach - across } else { reach - across },
    y: if too_high > 0.0 { too_high } else { -too_low },
  }
}

// A hook hangs from above the stage, and holds one bone. `bob` is how far it rises and sinks.
pub data Hook { x: F64, y: F64, bob: F64 = 0.0, is_full: Bool = false }

pub const hook_extent = Point { x: 1.0, y: 2.0 }

pub fn Hook.barb(self) -> Point { point(@x, @y + @bob * (@x / 9.0).sin()) }

pub fn Hook.has_left_stage(self) -> Bool { @x + hook_extent.x < left_edge }

// A row of hooks so close that scattered bones can't pass it at any height.
pub fn rake(x: F64) -> List<Hook> {
  List.filled_by(4, at => Hook { x: x - 6.0 + 4.0 * F64(at), y: 8.0 + 8.0 * F64(at) })
}

// The stagehands hang lost bones on ribbons, which gives the player a chance to get them back.
pub data Ribbon { end: Point, bone: Bone? = none }

pub const ribbon_extent = Point { x: 2.0, y: 3.0 }

// The first hangs low enough for a bare skull, and the others take a jump or a lift of the bar.
pub fn lost_property(x: F64) -> List<Ribbon> {
  [point(x - 16.0, 33.0), point(x + 4.0, 11.0), point(x + 14.0, 7.0)].map(end => Ribbon { end })
}

pub data Scenery { flats: List<Flat> = [], hooks: List<Hook> = [], ribbons: List<Ribbon> = [] }

pub fn Scenery.roll(edit self, distance: F64) {
  for edit flat in @flats { flat.x -= distance }
  for edit hook in @hooks { hook.x -= distance }
  for edit ribbon in @ribbons { ribbon.end.x -= distance }
}

test "a box is clear of a flat beside it or inside its gap" {
  flat = window(:brick, 40.0, 20.0, 7.0)
  extent = Point { x: 1.0, y: 2.0 }
  expect flat.way_out(Point { x: 35.5, y: 5.0 }, extent) is none
  expect flat.way_out(Point { x: 40.0, y: 25.0 }, extent) is none
  expect flat.way_out(Point { x: 36.0, y: 5.0 }, extent) == Point { x: -0.5, y: 10.0 }
  expect flat.way_out(Point { x: 43.0, y: 26.0 }, extent) == Point { x: 1.5, y: -1.0 }
}

test "a box that's more than halfway through a flat goes back the way it came" {
  flat = window(:brick, 40.0, 20.0, 7.0)
  extent = Point { x: 1.0, y: 2.0 }
  expect flat.way_out(point(41.0, 5.0), extent, from_x: 36.0) == point(-5.5, 10.0)
  expect flat.way_out(point(39.0, 5.0), extent, from_x: 44.0) == point(5.5, 10.0)
}

test "a gap rises and sinks by its sway as it crosses the stage, and keeps its height" {
  sway = each(0.0, 5.0)
  gaps = List.filled_by(80, x => Flat { ..window(:brick, F64(x), 20.0, 7.0), sway }.gap())
  tops = gaps.map(((top, _)) => geometry.nearest(top))
  expect tops.min() == 13 - geometry.nearest(sway) and tops.max() == 13 + geometry.nearest(sway)
  expect gaps.all(((top, bottom)) => (bottom - top - 14.0).abs() < 0.001)
}

test "a swaying flat is solid where its gap has moved away from" {
  extent = Point { x: 1.0, y: 1.0 }
  (x, open_y, solid_y) = each((22.0, 30.0, 15.0), (66.0, 10.0, 25.0))
  flat = Flat { ..window(:brick, x, 20.0, 7.0), sway: 5.0 }
  expect flat.way_out(point(x, open_y), extent) is none
  expect flat.way_out(point(x, solid_y), extent) is not none
}

test "a hook rises and sinks by its bob" {
  bob = each(0, 3)
  barbs = List.filled_by(80, x => Hook { x: F64(x), y: 20.0, bob: F64(bob) }.barb())
  heights = barbs.map(barb => geometry.nearest(barb.y))
  expect heights.min() == 20 - bob and heights.max() == 20 + bob
}
