// The boxes that open over the screen. Each takes every key while it's open.
import extra/term_ui as ui
import /src/app { App }
import ./styles { bad, focused, muted, plain }

pub fn form(edit state: App, title: Str) {
  var is_submitted = false
  ui.dialog("form", title, width: :fixed(72), () => {
    if edit state.mode is :filling_in(open) {
      labels = open.fields.map(field => field.label)
      for at, edit field in open.fields {
        has_focus = ui.has_focus(field.label)
        ui.row(gap: 1, () => {
          ui.label(field.label, style: if has_focus { focused } else { plain }, width: :fixed(9))
          if ui.text_input(field.label, edit field.value) {
            if labels.get(at + 1) is some(next) { ui.focus(next) } else { is_submitted = true }
          }

          ui.label(field.hint, style: muted, width: :fixed(32))
        })
      }

      ui.text(open.problem, style: bad)
    }

    ui.label("Enter next, then save   ↑↓ move   Ctrl-U clear   Esc cancel", style: muted)
    if ui.is_pressed(:escape) { state.browse() }
    if is_submitted and state.submit() is some(wrong_field) { ui.focus(wrong_field) }
  })
}
