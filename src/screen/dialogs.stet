// The boxes that open over the screen. Each takes every key while it's open.
import extra/term_ui as ui
import /src/app { App }
import ./styles { bad, focused, muted, plain }

pub fn form(edit state: App, title: Str) {
  var is_submitted = false
  ui.dialog("form", title, width: :fixed(72), () => {
    if edit state.mode is :filling_in(open) {
      labels = open.fields.map(field => field.id.label)
      for at, edit field in open.fields {
        label = labels[at]
        has_focus = ui.has_focus(label)
        ui.row(gap: 1, () => {
          ui.label(label, style: if has_focus { focused } else { plain }, width: :fixed(9))
          if ui.text_input(label, edit field.value) {
            if labels.get(at + 1) is some(next) { ui.focus(next) } else { is_submitted = true }
          }

          ui.label(field.id.hint, style: muted, width: :fixed(32))
        })
      }

      ui.text(open.problem, style: bad)
    }

    ui.label("Enter next, then save   ↑↓ move   Ctrl-U clear   Esc cancel", style: muted)
    if ui.is_pressed(:escape) { state.browse() }
    if is_submitted and state.submit() is some(wrong_field) { ui.focus(wrong_field) }
  })
}

pub fn confirm_air(edit state: App) {
  lane = state.selected_break() else panic("only a selected break can be aired")
  ui.dialog("air", "Has {lane.name} aired?", () => {
    // This comes first, where a long list of spots can't push it out of sight.
    off_terms = state.plan().deals.filter(deal => deal.off_terms_in(lane.stage, lane.lineup) > 0)
    if not off_terms.is_empty() {
      ui.text("Off terms: {off_terms.map(deal => deal.spot.advertiser).join(", ")}", style: bad)
    }

    names = lane.lineup.map(spot => spot.advertiser).join(", ")
    ui.text(if names.is_empty() { "It has no spots." } else { names })
    ui.label("This can't be undone.", style: muted)
    if ui.is_pressed(:char('y'), help: "yes") { state.air() }
    if ui.is_pressed(:char('n'), help: "no") or ui.is_pressed(:escape) { state.browse() }
    ui.key_help()
  })
}

pub const glossary: List<(Text, Text)> = [
  ("Arrows Tab", "select a spot, a break or an advertiser"),
  ("Space", "pick up or drop a spot; on an advertiser, take a new one"),
  ("x  X", "take out the spot, or every open break's off-terms spots"),
  ("b  n", "add a break, or a new advertiser"),
  ("e  D", "edit or delete the selected break or advertiser"),
  ("t", "enter the advertiser's terms: which showings it pays for"),
  ("c", "enter the chance of each match length"),
  ("a  l", "mark the break aired, or lost (l again brings it back)"),
  ("g  o", "enter the score, such as 2-1, or say that the match is over"),
  ("p", "get proposals for the spots that have no place"),
  ("w", "write the log (the plan is saved as it changes)"),
  ("u  q", "undo, or quit"),
  ("", ""),
  ("Sold Wait", "showings promised, and those that have no place"),
  ("Odds Refund", "the chance of keeping the promise, and the expected refund"),
  ("3g 4g 5g", "showings if the match lasts that many games"),
  ("safe  short", "kept under every ending still possible, or under none"),
  ("From Until", "terms: the first and last game whose breaks count"),
  ("Position", "terms: only the first, or the last, spot in a break counts"),
  ("Per break", "terms: the most showings that count in one break"),
  ("!", "off terms: the spot airs, but counts toward no promise"),
]

pub fn help(edit state: App) {
  ui.dialog("help", "Keys and columns", width: :fixed(76), () => {
    for (term, meaning) in glossary {
      ui.row(() => {
        ui.label(term, style: focused, width: :fixed(13))
        ui.label(meaning)
      })
    }

    if ui.is_pressed(:escape, help: "close") or ui.is_pressed(:char('?')) { state.browse() }
    ui.key_help()
  })
}
