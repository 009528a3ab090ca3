// Draws each break as a lane, with its spots as blocks on a common scale of time.
import unicode
import extra/tui { Frame, Run, Style }
import /src/app { App }
import /src/breaks { Break }
import /src/forecast
import /src/gains
import /src/plans { Plan }
import /src/spots { Spot }
import ./styles { bad, doubtful, focused, good, muted, plain }

const stage_width = 8
const odds_width = 6
const free_width = 7
const narrowest_block = 2

// The columns that grow with the screen. The track is the part of a lane that holds its spots.
data Layout { name_width: Int, track_start: Int, track_width: Int }

fn Layout.new(columns: Size) -> Layout {
  name_width = max(columns / 7, 8)
  track_start = 1 + stage_width + name_width + odds_width + 2
  Layout { name_width, track_start, track_width: max(columns - track_start - free_width, 1) }
}

fn Layout.free_start(self) -> Int { @track_start + @track_width }

// One lane as it's drawn. With a carried spot or a proposal, `lineup` differs from the break's own.
data Row {
  lane: read Break,
  lineup: [Spot],
  marks: List<Mark>,
  selected_spot: Size?,  // none unless the cursor is in this lane
  shows_stage: Bool,
}

pub fn draw(edit frame: Frame, state: App) {
  plan = state.plan()
  layout = Layout(frame.columns)
  draw_heading(edit frame, layout, if state.pane is :lanes { focused } else { muted })

  longest = plan.breaks.map(lane => lane.seconds).max()
    else return frame.put(1, 1, "No breaks yet. Press b to add one.", muted)
  scale = Scale { columns: layout.track_width, seconds: longest }
  lineups = state.shown_lineups()
  (first, end) = styles.visible_rows(plan.breaks.size, state.lane_index, frame.rows - 1)
  styles.mark_hidden_rows(edit frame, first, end, plan.breaks.size)
  for at in first..end {
    row = row_of(state, at, lineups[at], is_top: at == first)
    line = 1 + at - first
    frame.put_row(0, line, labels(plan, row, layout))
    frame.put_frame(layout.track_start, line, track(plan, row, scale))
    draw_free_time(edit frame, layout, line, row)
  }
}

fn draw_heading(edit frame: Frame, layout: Layout, style: Style) {
  titles = "When".pad_end(stage_width) + "Break".pad_end(layout.name_width) + "  Comes Spots"
  frame.put(1, 0, titles, style)
  frame.put(layout.free_start(), 0, "Free".pad_start(free_width), style)
}

fn draw_free_time(edit frame: Frame, layout: Layout, line: Int, row: Row) {
  free = row.lane.free_seconds(row.lineup)
  style = if free < 0 { bad } else { muted }
  frame.put(layout.free_start(), line, "{free}s".pad_start(free_width), style)
}

fn row_of(state: App, at: Size, lineup: [Spot], is_top: Bool) -> Row {
  plan = state.plan()
  lane = plan.breaks[at]
  Row {
    lane,
    lineup,
    marks: marks_of(plan, lane, lineup, is_proposal: state.mode is :choosing(_, _)),
    selected_spot: if state.pane is :lanes and at == state.lane_index {
      state.spot_index
    } else {
      none
    },
    shows_stage: is_top or plan.breaks[at - 1].stage != lane.stage,
  }
}

// What comes before the track: the cursor, the stage, the name and the chance that it comes.
fn labels(plan: Plan, row: Row, layout: Layout) -> List<Run> {
  is_selected = row.selected_spot is not none
  status = status_of(plan, row.lane)
  [
    Run { text: if is_selected { "▶" } else { " " }, style: focused },
    Run {
      text: unicode.fit(if row.shows_stage { row.lane.stage.title() } else { "" }, stage_width),
    },
    Run {
      text: unicode.fit(row.lane.name, layout.name_width),
      style: if is_selected { focused } else { plain },
    },
    Run { ..status, text: status.text.pad_start(odds_width + 1) },
  ]
}

fn status_of(plan: Plan, lane: Break) -> Run {
  odds = forecast.odds_of_coming(plan, lane)
  match lane.status {
    :aired => Run { text: "aired", style: good }
    :lost | :ruled_out => Run { text: "lost", style: bad }
    :open => Run {
      text: odds.percent(),
      style: if odds is :in_every_ending { plain } else { doubtful },
    }
  }
}

data Scale { columns: Int, seconds: Int }

fn Scale.column_at(self, second: Int) -> Int { (second * @columns + @seconds / 2) / @seconds }

table Mark  | edge: Str {
  unmarked  | "▏"
  new       | "+"  // A proposal adds this spot to this break.
  off_terms | "!"
}

// Only a proposal has new spots to point out. One that's carried is marked by the cursor.
fn marks_of(plan: Plan, lane: Break, lineup: [Spot], is_proposal: Bool) -> List<Mark> {
  breaches = plan.breaches(lane.stage, lineup)
  var marks: List<Mark> = breaches.map(breach => {
    if breach is none or lane.status.is_lost() { :unmarked } else { :off_terms }
  })

  if is_proposal {
    for at in gains.added_spots(lane.lineup, lineup, breaches) { marks[at] = :new }
  }

  marks
}

// A very short spot is drawn wider than its time, so a track may have to scroll to the selection.
fn track(plan: Plan, row: Row, scale: Scale) -> Frame {
  Row { lane, lineup, marks, selected_spot, .. } = row
  var blocks = List<Run>(), second = 0, column = 0, scroll = 0
  for at, spot in lineup {
    second += spot.seconds
    width = max(scale.column_at(second) - column, narrowest_block)
    column += width
    if selected_spot == at {
      // The ellipsis for the spots that follow would cover a narrow block's "!".
      needs_margin = marks[at] is :off_terms and width == narrowest_block and at + 1 < lineup.size
      scroll = max(column - scale.columns + if needs_margin { 1 } else { 0 }, 0)
    }

    blocks.push(block(plan, lane, spot, width, marks[at], is_selected: selected_spot == at))
  }

  if second < lane.seconds {
    blocks.push(Run {
      text: "·".repeat(max(scale.column_at(lane.seconds) - column, 1)),
      style: muted,
    })
  }

  var frame = Frame.new((scale.columns, 1))
  frame.put_row(-scroll, 0, blocks)
  if column - scroll > scale.columns { frame.put(scale.columns - 1, 0, "…", plain) }
  frame
}

fn block(plan: Plan, lane: Break, spot: Spot, width: Int, mark: Mark, is_selected: Bool) -> Run {
  edge = if not is_selected { mark.edge } else if mark is :off_terms { "▶!" } else { "▶" }
  room = width - unicode.display_width(edge)
  timed = "{spot.advertiser} {spot.seconds}"
  label = if unicode.display_width(timed) <= room { timed } else { spot.advertiser }
  color = styles.advertiser_color(plan, spot.advertiser)
  style = match lane.status {
    _ if is_selected => styles.selected
    :open => styles.label(color)
    :aired => Style { color, background: :numbered(237) }
    :lost | :ruled_out => Style { dim: true, strike: true }
  }

  Run { text: edge + unicode.fit(label, room, ellipsis: ""), style }
}
