// The five acts, and how each one's scenery is laid out.
import random
import ./geometry { floor_y, stage_width }
import ./puppet { highest_aim, lowest_aim, step }
import ./scenery { Flat, Hook, Material, Scenery, gravestone, lost_property, rake, window }
import ./stage { Stage }

// The speed is in pixels a second. A gap reaches `half_gap` pixels each way from its middle. The
// dance has to earn the target for the show to go on.
pub table Act | title: Str            | material: Material | speed: F64 | half_gap: F64 | target: Size {
  churchyard  | "The Churchyard"      | :hedge             | 16.0       | 8.0           | 25
  crypt       | "The Crypt"           | :brick             | 19.0       | 7.0           | 35
  library     | "The Haunted Library" | :books             | 22.0       | 7.0           | 45
  ship        | "The Ghost Ship"      | :planks            | 24.0       | 6.0           | 50
  belfry      | "The Belfry"          | :bells             | 27.0       | 6.0           | 60
}

pub fn Act.next(self) -> Act? { Act.all.get(Int(self) + 1) }

pub type Piece =
  | window   // a flat with a low gap
  | swaying  // the same, with a gap that rises and sinks
  | baited   // a taller gap, with a hook in one half
  | hooks    // two bobbing hooks, with a way between or around them
  | rake     // hooks at every height
  | arch     // a gap that the whole skeleton fits, with hooks all the way down it
  | grave    // a gravestone under a rake, so that it has to be jumped
  | ribbons  // three chances to win back a bone

pub table running_order(act: Act) -> List<Piece> {
  :churchyard => [:window, :window, :arch, :window, :ribbons, :hooks, :window, :rake, :ribbons, :window]
  :crypt      => [:window, :baited, :rake, :grave, :ribbons, :window, :hooks, :baited, :arch, :ribbons, :window, :window]
  :library    => [:baited, :window, :grave, :swaying, :hooks, :ribbons, :baited, :rake, :window, :swaying, :ribbons, :grave, :baited]
  :ship       => [:swaying, :swaying, :rake, :baited, :grave, :ribbons, :swaying, :hooks, :baited, :arch, :swaying, :ribbons, :grave, :window, :baited]
  :belfry     => [:window, :grave, :baited, :swaying, :rake, :baited, :ribbons, :grave, :swaying, :hooks, :baited, :arch, :window, :ribbons, :grave, :baited, :swaying]
}

// The scattered bones take up this much of the room between two pieces, with the pieces' own width.
const passing_room = 46.0

// The rest of that room gives the player this long to get ready.
const seconds_between_pieces = 1.3

const baited_half_gap = 10.0
const arch_top = 13.0

// The pieces come in a fixed order, and the seed chooses their heights.
pub fn Act.stage(self, seed: u64) -> Stage {
  var rng = random.new(seed), laid = Scenery {}
  var x = F64(stage_width) + @speed, height = 20.0
  for piece in running_order(self) {
    height = next_height(edit rng, height)
    @lay(piece, x, height, edit laid)
    x += passing_room + seconds_between_pieces * @speed
  }

  Stage.new(laid, @speed, length: x - passing_room)
}

// Returns a height that the control bar can hold, two to four steps from the last.
fn next_height(edit rng: random.Rng, last: F64) -> F64 {
  nearby = [-4.0, -3.0, -2.0, 2.0, 3.0, 4.0].map(steps => last + steps * step)
  allowed = nearby.filter(height => highest_aim < height < lowest_aim)
  rng.choice(allowed) else panic("every height has another two steps from it")
}

// Adds a piece that scattered bones can pass at `height`, if they can pass it at all.
fn Act.lay(self, piece: Piece, x: F64, height: F64, edit laid: Scenery) {
  inward = if height < floor_y / 2.0 { step } else { -step }
  match piece {
    :window => laid.flats.push(window(@material, x, height, @half_gap))
    :swaying => laid.flats.push(Flat { ..window(@material, x, height, @half_gap), sway: 5.0 })
    :baited => {
      laid.flats.push(window(@material, x, height + inward, baited_half_gap))
      laid.hooks.push(Hook { x: x - 6.0, y: height + 2.5 * inward })
    }
    :hooks => for side in [-1.0, 1.0] {
      laid.hooks.push(Hook { x: x + 3.0 * side, y: height + 10.0 * side, bob: 2.5 })
    }
    :ribbons => laid.ribbons.append(lost_property(x))
    :rake => laid.hooks.append(rake(x))
    :arch => {
      laid.flats.push(Flat { material: @material, x, gap_top: arch_top, gap_bottom: floor_y })
      laid.hooks.append(rake(x).filter(hook => hook.y > arch_top))
    }
    :grave => {
      laid.flats.push(gravestone(x))
      laid.hooks.append(rake(x - 4.0))
    }
  }
}
