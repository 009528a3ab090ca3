// The scheduler's desk, which the tests in this folder share. It runs the screen with no terminal,
// types as she would, and reads what's drawn.
import io
import extra/term_ui as ui
import /src/app { App }
import /src/forms { FieldId }
import /src/plans { Plan }
import /src/sample
import /src/screen/view
import /src/storage
import /test/keystrokes { clear, down, left, right, up }

pub data Desk { state: App, session: ui.Session }

pub fn Desk.new(plan: Plan, size: (Int, Int) = (80, 24)) -> Desk {
  Desk { state: App.new(plan), session: ui.Session.new(size) }
}

// The demo after its first five breaks, with room on the screen for all nine.
pub fn after_three_games() -> Desk {
  var desk = Desk(sample.plan(), (100, 30))
  _ = desk.press("ay".repeat(5))
  desk
}

// Leaves only what plan.json holds, as quitting and starting again does. It needs a fake disk.
pub fn Desk.restart(edit self) {
  io.make_folders("final")
  storage.save_plan("final", @state.plan())
  @state = App.new(storage.load_plan("final") else panic("it was just saved"))
}

// Returns the text on the screen after these keys are typed, as the methods that use it do.
pub fn Desk.press(edit self, keys: Str) -> Text {
  @session.send_keys(keys, uses_alt: false)
  @session.render((edit provider) => with ui.View = edit provider { view.show(edit @state) }).text()
}

// Selecting and moving

pub fn Desk.go_to(edit self, lane_index: Size) {
  _ = @press(up.repeat(9) + down.repeat(lane_index))
}

pub fn Desk.select_spot(edit self, lane_index: Size, spot_index: Size) -> Text {
  if @state.pane is :promises { _ = @press("\t") }
  @go_to(lane_index)
  @press(left.repeat(9) + right.repeat(spot_index))
}

pub fn Desk.select_advertiser(edit self, name: Str) -> Text {
  at = @state.plan().deals.find_where(deal => deal.spot.advertiser == name) else panic("no {name}")
  if @state.pane is :lanes { _ = @press("\t") }
  @press(up.repeat(9) + down.repeat(at))
}

// Picks up what's selected, and carries it to a place in a break.
pub fn Desk.carry_to(edit self, lane_index: Size, spot_index: Size) -> Text {
  _ = @press(" ")
  @select_spot(lane_index, spot_index)
}

// Takes a new spot from the selected advertiser, and drops it last in the last break.
pub fn Desk.drop_last(edit self) -> Text { @press(" " + down.repeat(9) + right.repeat(9) + " ") }

// Filling in forms

// Adds an advertiser with one spot of 15 seconds, and selects it.
pub fn Desk.add_advertiser(edit self, name: Str, sector: Str) -> Text {
  @press("n{name}\r{sector}\r15\r1\r1000\r\r")
}

// Types over one field of the selected advertiser's form, and saves it.
pub fn Desk.retype(edit self, id: FieldId, value: Str) -> Text {
  fields = forms.new_deal().fields
  at = fields.find_where(field => field.id == id) else panic("an advertiser has no {id}")
  @press("e" + down.repeat(at) + clear + value + "\r".repeat(fields.size - at))
}

// Types over all four of an advertiser's terms, and saves them.
pub fn Desk.give(
  edit self,
  name: Str,
  from: Str = "",
  until: Str = "",
  position: Str = "",
  per_break: Str = "",
) -> Text {
  _ = @select_advertiser(name)
  @press("t{clear}{from}\r{clear}{until}\r{clear}{position}\r{clear}{per_break}\r")
}

pub fn Desk.give_chances(edit self, best_of: Int, percents: Str) -> Text {
  @press("c{clear}{best_of}\r{clear}{percents}\r")
}

pub fn Desk.give_score(edit self, score: Str) -> Text { @press("g{score}\r") }

pub fn Desk.end_match(edit self, games: Int) -> Text { @press("o{clear}{games}\r") }

// Reading the screen

// The first line that has the text, with single spaces between its words.
pub fn line_with(screen: Str, text: Str) -> Text {
  line = screen.lines().first_where(each_line => each_line.contains(text)) else return screen
  line.words().list().join(" ")
}

// The words of the first line that starts with this one.
pub fn row_of(text: Str, first_word: Str) -> List<Text> {
  rows = text.lines().map(line => line.trim_prefix("▶").words().map(word => "{word}"))
  rows.first_where(row => row.first() == first_word) else panic("no {first_word} in {text}")
}

pub fn Desk.earnings(edit self) -> Text { row_of(@press(""), "Expected")[2] }

// The match lengths on the screen's second line, each with its earnings.
pub fn endings_on(screen: Str) -> List<(Int, Text)> {
  screen.lines()[1].split_text("│").map(part => {
    [games, _, _, earnings] = part.words().list() else panic("{part} isn't an ending")
    (games.to_int() else panic("{games} isn't a number"), "{earnings}")
  })
}

// An advertiser's row in the table of promises.
pub fn Desk.promise(edit self, name: Str) -> Text { line_with(@select_advertiser(name), "▶{name}") }

// The breaks that the screen shows as lost.
pub fn Desk.lost_breaks(edit self) -> List<Text> {
  lines = @press("").lines().map(line => "{line}")
  names = @state.plan().breaks.map(lane => copy lane.name)
  names.filter(name => lines.any(line => line.contains(name) and line.contains(" lost ")))
}

// The first word of each block in a break that has a "!".
pub fn marked_in(screen: Str, break_name: Str) -> List<Text> {
  parts = line_with(screen, break_name).split('!').list()
  parts[1..].map(part => "{part.cut(' ').0}")
}

// The advertiser of each block in a break of a drawn plan, and whether it has a "+".
pub fn blocks_in(screen: Str, break_name: Str) -> List<(Text, Bool)> {
  parts = line_with(screen, break_name).split_text("Ad").map(part => "{part}")
  List.filled_by(
    parts.size - 1,
    at => ("Ad{parts[at + 1].first_bytes(1)}", parts[at].ends_with("+")),
  )
}

// Who the status line says would have more spots off terms. It may have wrapped.
pub fn warned_about(screen: Str) -> Text? {
  words = screen.words().list().join(" ")
  rest = try words.cut_text("More spots off terms for ").1
  "{rest.cut('.').0}"
}

// Reading the plan

// The advertisers of a break's spots, in order.
pub fn Desk.spots_in(self, break_name: Str) -> Text {
  lane = @state.plan().breaks.first_where(each_lane => each_lane.name == break_name)
    else panic("no {break_name}")
  lane.lineup.map(spot => spot.advertiser).join(" ")
}
