// Where each part of the screen is. From the top, it has the header, the stage, the boards, the
// line of moves and the line of keys.
import ./picture { stage_rows }

pub const header_row = 0
pub const stage_top = header_row + 1
pub const boards_row = stage_top + stage_rows
pub const moves_row = boards_row + 1
pub const keys_row = moves_row + 1
pub const screen_rows = keys_row + 1

// The header's bar of progress leaves room on its left for the longest title of an act.
pub const progress_left = 29
pub const progress_width = 12

// The jumps come first in their line, and the dance moves leave room for the longest of them.
pub const jumps_left = 1
pub const moves_left = 13

pub const card_left = 44
