// The styles and small pieces that several screens share.
import extra/term_ui as ui
import extra/tui { Style }

pub const strong = Style { bold: true }
pub const muted = Style { dim: true }
pub const alarm = Style { color: :red, bold: true }

// Takes the place of a list that's empty.
pub fn nothing(message: Str) {
  ui.column(height: :fill, () => ui.text(message, style: muted))
}
