// The styles and small pieces that several screens share.
import extra/term_ui as ui
import extra/tui { Style }
import ./date { Date }
import ./story { Point, World }
import ./wording

pub const strong = Style { bold: true }
pub const muted = Style { dim: true }
pub const alarm = Style { color: :red, bold: true }
pub const caution = Style { color: :yellow, bold: true }

const usual_date_width = 16

// A date in a list. Most line up, and a longer one takes the room that it needs.
pub fn date_cell(date: Date, style: Style = Style {}) {
  ui.label("{date}".pad_end(usual_date_width), style: style)
}

// Takes the place of a list that's empty.
pub fn nothing(message: Str) {
  ui.column(height: :fill, () => ui.text(message, style: muted))
}

// Says where an event is, with `margin` before each line.
pub fn cite(world: World, point: Point, margin: Str) {
  for line in wording.citation(world, point) {
    ui.row(() => {
      ui.label(margin, style: muted)
      ui.text(line, style: muted, width: :fill)
    })
  }
}
