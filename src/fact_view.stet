// An open fact: the chain by which it reached one person, or why it didn't.
import extra/term_ui as ui
import extra/tui { Style }
import ./knowledge { Knowledge }
import ./pages { FactPage, Page, ScenePage }
import ./widgets { alarm, cite, muted, nothing, strong }
import ./wording

// Sets `next` if the editor opens another page.
pub fn show(known: Knowledge, edit page: FactPage, edit next: Page?) {
  scene = known.world.scenes[page.point.scene]
  ui.column(padding: (2, 0), () => {
    ui.text(wording.statement(known.world, page.fact), style: strong)
    ui.label("As of {scene.date} {scene.title}", style: muted)
  })

  if page.links.is_empty() {
    near_misses(known, edit page, edit next)
  } else {
    chain(known, edit page, edit next)
  }
}

fn near_misses(known: Knowledge, edit page: FactPage, edit next: Page?) {
  ui.panel("{page.person} has no source", padding: (1, 0), border_style: alarm, children: () => {
    var links = page.near_misses.map(near_miss => near_miss.link)
    if page.first_miss is some(missed) { links.push(missed) }
    if links.is_empty() { return nothing(wording.never_learns(page.person)) }
    if page.near_misses.is_empty() { ui.text(wording.never_learns(page.person)) }
    page.row = ui.list("near_misses", links.size, page.row, row => {
      if page.near_misses.get(row) is some(near_miss) {
        ui.text(wording.why_no_source(known.world, page.person, near_miss))
        cite(known.world, near_miss.link, "  ")
      } else {
        ui.text(wording.miss(known.world, page.person, links[row]))
      }
    })

    if ui.is_pressed(:enter, help: "open its scene") {
      next = :scene(ScenePage.at_event(known, links[page.row], page.person))
    }
  })
}

fn chain(known: Knowledge, edit page: FactPage, edit next: Page?) {
  ui.panel("How it reached {page.person}", padding: (1, 0), () => {
    page.row = ui.list("links", page.links.size, page.row, row => link(known, page, row))
    if ui.is_pressed(:enter, help: "open its scene") {
      next = :scene(ScenePage.at_event(known, page.links[page.row], page.listener(known, page.row)))
    }
  })
}

fn link(known: Knowledge, page: FactPage, row: Size) {
  point = page.links[row]
  is_witness = known.world.event(point).act is :witnessed(_)
  (mark, thread) = if is_witness { ("◆", "  ") } else { ("●", "┊ ") }
  style = Style { color: if is_witness { :green } else { :usual } }
  ui.text(
    "{mark} {page.listener(known, row)} {wording.how_learned(known.world, point)}",
    style: style,
  )
  cite(known.world, point, thread)
}
