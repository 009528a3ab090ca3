// What each key does.
import extra/term_ui as ui
import /src/app { App }
import /src/forms
import ./dialogs

pub fn handle(edit state: App) {
  // A notice lasts until the next key.
  ui.intercept_keys(_ => {
    state.notice = none
    false
  })

  match state.mode {
    :browsing => while_browsing(edit state)
    :carrying(_, _) => while_carrying(edit state)
    :choosing(_, _) => while_choosing(edit state)
    :filling_in(form) => dialogs.form(edit state, form.title)
    :confirming_air => dialogs.confirm_air(edit state)
    :reading_help => dialogs.help(edit state)
  }
}

fn while_browsing(edit state: App) {
  arrows(edit state)
  if ui.is_pressed(:tab) { state.switch_pane() }
  if ui.is_pressed(:char(' '), help: "move") or ui.is_pressed(:enter) { state.pick_up() }
  if ui.is_pressed(:char('x')) { state.take_out() }
  if ui.is_pressed(:char('X')) { state.clear_off_terms() }
  if ui.is_pressed(:char('b')) { state.open(forms.new_break(near: state.lane_index + 1)) }
  if ui.is_pressed(:char('n')) { state.open(forms.new_deal()) }
  if ui.is_pressed(:char('c')) { state.open(forms.chances(state.plan().endings)) }
  if ui.is_pressed(:char('e')) { state.edit_selection() }
  if ui.is_pressed(:char('t')) { state.edit_terms() }
  if ui.is_pressed(:char('D')) { state.delete_selection() }
  if ui.is_pressed(:char('a'), help: "aired") { state.ask_to_air() }
  if ui.is_pressed(:char('l'), help: "lost") { state.toggle_lost() }
  if ui.is_pressed(:char('g')) { state.open(forms.score()) }
  if ui.is_pressed(:char('o')) { state.open(forms.over(state.plan().endings)) }
  if ui.is_pressed(:char('p'), help: "propose") { state.propose() }
  if ui.is_pressed(:char('w'), help: "log") { state.is_log_wanted = true }
  if ui.is_pressed(:char('u'), help: "undo") { state.undo() }
  if ui.is_pressed(:char('?'), help: "all keys") { state.mode = :reading_help }
  if ui.is_pressed(:char('q'), help: "quit") { ui.quit() }
}

fn while_carrying(edit state: App) {
  arrows(edit state)
  if ui.is_pressed(:char(' '), help: "drop") or ui.is_pressed(:enter) { state.accept() }
  if ui.is_pressed(:escape, help: "put back") { state.browse() }
}

fn while_choosing(edit state: App) {
  arrows(edit state)
  if ui.is_pressed(:tab) { state.switch_pane() }
  if ui.is_pressed(:enter, help: "accept") { state.accept() }
  if ui.is_pressed(:char('p'), help: "next proposal") { state.show_next_proposal() }
  if ui.is_pressed(:escape, help: "leave as it is") { state.browse() }
}

fn arrows(edit state: App) {
  if ui.is_pressed(:up) { state.move_cursor(down: -1, right: 0) }
  if ui.is_pressed(:down) { state.move_cursor(down: 1, right: 0) }
  if ui.is_pressed(:left) { state.move_cursor(down: 0, right: -1) }
  if ui.is_pressed(:right) { state.move_cursor(down: 0, right: 1) }
}
