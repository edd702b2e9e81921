import ./geometry { Point }
import ./scenery { gravestone, hook_extent, window }
import ./screen { Screen, painted }

fn shown(laid: Scenery) -> Screen { painted((edit canvas) => paint_scenery(edit canvas, laid)) }

// A pixel is drawn by its nearest whole place, so its middle may be half a pixel inside a flat.
fn expect_drawn_where_solid(flat: Flat) {
  seen = shown(Scenery { flats: [flat] })
  for x in 0..stage_width {
    for y in 0..stage_height {
      is_solid = flat.way_out(point(F64(x), F64(y)), Point { y: -0.5 }) is not none
      expect (x, y, seen.pixel(x, y) is not none) == (x, y, is_solid)
    }
  }
}

test "a flat is drawn just where it's solid, whatever it's made of" {
  material = each(Material.hedge, :brick, :books, :planks, :bells)
  expect_drawn_where_solid(window(material, 40.0, each(12.0, 28.0), 6.0))
}

test "a gap is drawn where it has swayed to, from one wing to the other" {
  x = each(-2.8, 10.3, 22.0, 40.7, 66.0, 82.2)
  expect_drawn_where_solid(Flat { ..window(:brick, x, 20.0, 7.0), sway: 5.0 })
}

test "a gravestone is drawn where it's solid, but for its rounded corners" {
  stone = gravestone(40.0)
  drawn = shown(Scenery { flats: [stone] }).solid()
  expect drawn.size == 5 * 5 - 2
  expect drawn.all(((x, y)) => stone.way_out(point(F64(x), F64(y)), Point {}) is not none)
}

test "a hook is drawn in red, where it catches bones" {
  hook = Hook { x: each(1.0, 14.0, 42.0, 78.0), y: 20.0, bob: each(0.0, 2.5) }
  seen = shown(Scenery { hooks: [hook] })
  expect seen.solid().size == 7
  for (x, y) in seen.solid() {
    expect seen.pixel(x, y) == :red
    expect F64((x - nearest(hook.barb().x)).abs()) <= hook_extent.x
    expect F64((y - nearest(hook.barb().y)).abs()) <= hook_extent.y
  }
}

test "a flat or a hook has left the stage just when none of it is drawn" {
  x = F64(each(-16..=16)) / 4.0
  for flat in [window(:brick, x, 20.0, 7.0), gravestone(x)] {
    expect flat.has_left_stage() == shown(Scenery { flats: [flat] }).solid().is_empty()
  }

  // The acts hang no hook higher or lower than these.
  for y in [-0.5, 20.0, 40.5] {
    hook = Hook { x, y }
    expect hook.has_left_stage() == shown(Scenery { hooks: [hook] }).solid().is_empty()
  }
}
