// The painted cloth at the back of the stage. It's kept dark, so that nothing on it looks solid.
import ./acts { Act }
import ./geometry { nearest, point, stage_width }
import ./picture { Ink, Picture, stage_rows }

const sky_ink: Ink = 233
const distant_ink: Ink = 234
const near_ink: Ink = 235
const star_ink: Ink = 60
const star_count = 24

// The cloth rolls more slowly than the scenery, which makes it look further away.
pub fn backdrop(act: Act, rolled: F64) -> Picture {
  far_shift = nearest(rolled / 6.0)
  near_shift = nearest(rolled / 3.0)
  var picture = Picture.new((column, row) => {
    height = stage_rows - 1 - row
    if is_silhouette(act, column + near_shift, height) { return near_ink }
    if F64(height) < 7.0 + 3.0 * (F64(column + far_shift) / 11.0).sin() {
      distant_ink
    } else {
      sky_ink
    }
  })

  for star in 0..star_count {
    x = (F64(star * 37) - rolled / 12.0).floor().to_int() else panic("the distance is finite")
    picture.dot(point(F64(x.floor_mod(stage_width)), F64(3 + star * star * 7 % 17)), star_ink)
  }

  picture
}

// `height` counts rows up from the boards.
fn is_silhouette(act: Act, x: Int, height: Int) -> Bool {
  match act {
    // Crosses on a low bank.
    :churchyard =>
      height < 1 or (x % 23 is 4 | 5 and height < 6) or (x % 23 is 2..=7 and height == 4)
    // Vaults on columns.
    :crypt => x % 28 < 3 or height > 19 - (x % 28 - 15).pow(2) / 40
    // Stacks of books.
    :library => x % 9 < 7 and height < 2 + x / 9 * 5 % 7
    // Waves, and the masts of other wrecks.
    :ship => height < 2 + (x % 12 - 6).abs() / 3
      or (x % 41 == 20 and height < 15)
      or (height is 8 | 12 and (x % 41 - 20).abs() < 15 - height)
    // Spires.
    :belfry => height < max(3, 14 - 3 * (x % 26 - 13).abs())
  }
}

test "every act has a backdrop of its own" {
  shapes = Act.all.map(act => List.filled_by(400, at => is_silhouette(act, at % 40, at / 40)))
  expect Set.of(shapes).size == Act.all.size
}
