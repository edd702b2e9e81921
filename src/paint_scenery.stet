// Draws the scenery.
import ./geometry { nearest, point, stage_height, stage_width }
import ./picture { Ink, Picture }
import ./scenery { Flat, Hook, Material, Scenery }

const trim_ink: Ink = 222
const hook_ink: Ink = 196
const barb_ink: Ink = 217
const hook_line_ink: Ink = 131

const hook_sprite = ["..#", "..#", "o.#", "###"]
const gravestone_sprite = [".###.", "##o##", "#ooo#", "##o##", "#####"]

pub fn paint_scenery(edit picture: Picture, scenery: Scenery) {
  for flat in scenery.flats {
    if is_near_stage(flat.x) { paint_flat(edit picture, flat) }
  }

  for hook in scenery.hooks {
    if is_near_stage(hook.x) { paint_hook(edit picture, hook) }
  }
}

fn is_near_stage(x: F64) -> Bool { -10.0 < x < F64(stage_width) + 10.0 }

fn paint_hook(edit picture: Picture, hook: Hook) {
  barb = hook.barb()
  picture.thread(point(barb.x + 1.0, 0.0), point(barb.x + 1.0, barb.y - 2.0), hook_line_ink)
  picture.stamp(barb, hook_sprite, hook_ink, barb_ink)
}

fn paint_flat(edit picture: Picture, flat: Flat) {
  if flat.material is :gravestone {
    return picture.stamp(point(flat.x, flat.gap_bottom + 3.0), gravestone_sprite, 248, 240)
  }

  top = nearest(flat.gap().0)
  bottom = nearest(flat.gap().1)
  half_width = nearest(flat.half_width)
  for y in 0..stage_height {
    if top <= y <= bottom { continue }
    for across in 0..=2 * half_width {
      is_trim = y == top - 1 or y == bottom + 1
      ink = if is_trim { trim_ink } else { texture(flat.material, across, y - top + stage_height) }
      picture.pixel(nearest(flat.x) - half_width + across, y, ink)
    }
  }
}

// `y` counts from a point that moves with the gap, so the paint sways with it.
fn texture(material: Material, x: Int, y: Int) -> Ink {
  match material {
    :hedge => speckle([28, 22, 28, 34, 22, 28, 64], x * 3 + y * 5 + x * y)
    :brick => if y % 3 == 0 or (x + y / 3 * 2) % 4 == 0 {
      238
    } else {
      speckle([131, 95], x / 4 + y / 3)
    }
    :books if y % 5 == 0 or x == 0 or x == 6 => 94
    :books => speckle([124, 25, 136, 29, 96, 235], x + y / 5 * 4)
    :planks => if y % 4 == 0 { 58 } else if y % 4 == 2 and x % 4 == 1 { 250 } else { 130 }
    :bells if y % 8 == 3 and x == 3 => 214
    :bells if y % 8 is 4 | 5 and 2 <= x <= 4 => 214
    :bells if y % 8 == 6 and 1 <= x <= 5 => 172
    :bells => if y % 8 == 0 or x == 0 or x == 6 { 97 } else { 54 }
    :gravestone => 248
  }
}

fn speckle(inks: [Ink], at: Int) -> Ink { inks[at.floor_mod(inks.size)] }
