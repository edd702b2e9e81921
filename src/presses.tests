// The keys that move the puppet, as data that a test can generate or the autopilot can choose.
import ./game { Game }
import ./puppet { Direction }
import ./stage { Stage }

pub type Press = toggle | steer(Direction)

pub fn Press.on_stage(self, edit stage: Stage) {
  match self {
    :toggle => stage.toggle()
    :steer(direction) => stage.steer(direction)
  }
}

pub fn Press.on_game(self, edit game: Game) {
  match self {
    :toggle => game.toggle()
    :steer(direction) => game.steer(direction)
  }
}

// Returns the key that's due at this tick, if these are pressed in turn, over and over.
pub fn press_due(presses: [Press], tick: Int, ticks_per_key: Int) -> Press? {
  if presses.is_empty() or tick % ticks_per_key != 0 { return none }
  presses[tick / ticks_per_key % presses.size]
}
