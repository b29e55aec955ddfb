// Styles and small helpers that the parts of the screen share. Color is never the only sign of
// anything, since some terminals have none.
import extra/tui { Style }

pub const plain = Style {}
pub const strong = Style { bold: true }
pub const faint = Style { dim: true }
pub const bad = Style { color: :red, bold: true }
pub const doubtful = Style { color: :yellow }
pub const good = Style { color: :green }
pub const accent = Style { color: :cyan, bold: true }

// Returns the first item to draw when there's only `room` for some, keeping `selected` in the
// middle.
pub fn first_visible(selected: Size, count: Size, room: Int) -> Size {
  max(min(selected - room / 2, count - room), 0)
}

// Returns the text cut or padded to exactly this many columns.
pub fn fitted(text: Str, width: Size) -> Text {
  cut = tui.truncate(text, width)
  cut + " ".repeat(width - tui.display_width(cut))
}
