// The mark on a level whose sheet has left the library, in the tray, the details and the download.
import ../level { Level }
import ../library { lacks }
import ./catalog
import ./gathering
import ./selection

pub const missing_mark = "Not in the library"

// Only a level that the page keeps its own copy of is marked. During a solve, an old tile's sheet
// may have left too, but then the tile is about to go.
pub fn is_missing(level: Level) -> Bool {
  is_kept = gathering.sequence.has(level) or selection.held_sheet == level
  is_kept and lacks(catalog.batch, level)
}
