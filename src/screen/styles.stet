// Colors and scrolling that the parts of the screen share.
import extra/tui { Color, Frame, Style }
import /src/plans { Plan }

pub const plain = Style {}
pub const strong = Style { bold: true }
pub const muted = Style { dim: true }
pub const focused = Style { color: :cyan, bold: true }
pub const good = Style { color: :green }
pub const doubtful = Style { color: :yellow }
pub const bad = Style { color: :red }
pub const selected = Style { reverse: true, bold: true }

pub fn label(background: Color) -> Style { Style { color: :numbered(16), background } }

// These are pale enough to carry black text.
const palette: [u8; 10] = [210, 117, 150, 222, 183, 116, 216, 147, 187, 218]

pub fn advertiser_color(plan: Plan, name: Str) -> Color {
  at = plan.deals.find_where(deal => deal.spot.advertiser == name) else return :white
  :numbered(palette[at % palette.size])
}

// The first row to show and the one past the last, which keep the selected row near the middle.
pub fn visible_rows(count: Size, cursor: Size, room: Int) -> (Size, Size) {
  shown = max(min(count, room), 0)
  first = max(min(cursor - shown / 2, count - shown), 0)
  (first, first + shown)
}

// Marks a list, in the margin of its heading, if it has rows out of sight.
pub fn mark_hidden_rows(edit frame: Frame, first: Size, end: Size, count: Size) {
  mark = match (first > 0, end < count) {
    (true, true) => "↕"
    (true, false) => "↑"
    (false, true) => "↓"
    (false, false) => return
  }

  frame.put(0, 0, mark, focused)
}
