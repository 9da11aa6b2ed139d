// An open fact: the chain by which it reached one person, or why it didn't.
import extra/term_ui as ui
import extra/tui { Style }
import ./knowledge { Knowledge }
import ./pages { FactPage, Page, ScenePage }
import ./story { Point }
import ./widgets { alarm, cite, muted, nothing, strong }
import ./wording { Sentence }

// Sets `next` if the editor opens another page.
pub fn show(known: Knowledge, edit page: FactPage, edit next: Page?) {
  scene = known.world.scenes[page.point.scene]
  ui.column(padding: (2, 0), () => {
    ui.text(wording.statement(known.world, page.fact), style: strong)
    ui.label("As of {scene.date} {scene.title}", style: muted)
  })

  if page.explanation is some(why) {
    no_source(known, wording.explanation(known.world, page.person, why), edit page, edit next)
  } else {
    chain(known, edit page, edit next)
  }
}

// The sentences that are about an event are a list, from which she can open that event's scene.
fn no_source(known: Knowledge, sentences: [Sentence], edit page: FactPage, edit next: Page?) {
  ui.panel("{page.person} has no source", padding: (1, 0), border_style: alarm, children: () => {
    var rows = List<(read Sentence, Point)>()
    for sentence in sentences {
      if sentence.link is some(point) {
        rows.push((sentence, point))
      } else if sentences.size == 1 {
        return nothing(sentence.text)
      } else {
        ui.text(sentence.text)
      }
    }

    page.row = ui.list("sentences", rows.size, page.row, row => {
      (sentence, point) = rows[row]
      ui.text(sentence.text)
      if sentence.needs_citation { cite(known.world, point, "  ") }
    })

    if ui.is_pressed(:enter, help: "open its scene") {
      next = :scene(ScenePage.at_event(known, rows[page.row].1, page.person))
    }
  })
}

fn chain(known: Knowledge, edit page: FactPage, edit next: Page?) {
  ui.panel("How it reached {page.person}", padding: (1, 0), () => {
    page.row = ui.list("links", page.links.size, page.row, row => link(known, page, row))
    if ui.is_pressed(:enter, help: "open its scene") {
      next = :scene(ScenePage.at_event(known, page.links[page.row], page.listener(known, page.row)))
    }
  })
}

fn link(known: Knowledge, page: FactPage, row: Size) {
  point = page.links[row]
  is_witness = known.world.event(point).act is :witnessed(_)
  (mark, thread) = if is_witness { ("◆", "  ") } else { ("●", "┊ ") }
  style = Style { color: if is_witness { :green } else { :usual } }
  ui.text(
    "{mark} {page.listener(known, row)} {wording.how_learned(known.world, point)}",
    style: style,
  )
  cite(known.world, point, thread)
}
