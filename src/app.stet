// The state of the interface, and what the scheduler can do to it. This knows nothing about the
// screen or the keys, and leaves the wording of its notices to notices.stet.
import ./breaks { Break }
import ./clearing
import ./forecast
import ./forms { Form }
import ./history { Change, History }
import ./notices { Notice }
import ./plans { Lineups, Plan, keeps_aired }
import ./proposals { Proposal }
import ./refusals { Refusal }
import ./spots { Spot }

pub type Pane = lanes | promises

pub type Mode =
  | browsing
  // The spot follows the cursor through the others. The plan changes only when it's dropped.
  | carrying(spot: Spot, others: Lineups)
  | choosing(offered: List<Proposal>, shown: Size)
  | filling_in(Form)
  | confirming_air
  | reading_help

pub type App {
  pub readonly history: History,
  pub mode: Mode = :browsing,
  pub notice: Notice? = none,
  // Why the latest changes aren't on the disk. It's shown until they are.
  pub save_problem: Text? = none,
  // Whether the saved log is final, and isn't what would be written now. Main looks at the file.
  pub is_log_stale: Bool = false,
  // Set by a key, and cleared by main, which writes the files.
  pub is_log_wanted: Bool = false,
  pub pane: Pane = :lanes,
  // The selected break, the spot in it, and the selected deal. Each is 0 if there are none.
  pub lane_index: Size = 0,
  pub spot_index: Size = 0,
  pub deal_index: Size = 0,
}
  // **Aired spots never move,** whatever the scheduler does.
  claim every method {
    keeps_aired((old @history).plan.breaks, @history.plan.breaks)
  }
  // **A proposal changes nothing until it's accepted,** and nor does a spot that's being carried.
  claim every method except [
    accept,
    air,
    attempt,
    clear_off_terms,
    delete_selection,
    submit,
    take_out,
    toggle_lost,
    undo,
  ] { @history == old @history }

pub fn App.new(plan: Plan) -> App { App { history: History.new(plan) } }

pub fn App.plan(self) -> read Plan { @history.plan }

// The spots as they're drawn. While one is being carried, they may break a rule.
pub fn App.shown_lineups(self) -> Lineups {
  if @mode is :choosing(offered, shown) { return offered[shown].lineups }
  :carrying(spot, others) = @mode else return @plan().lineups()
  var lineups = others
  lineups[@lane_index].insert(@spot_index, spot)
  lineups
}

// The plan as it would be if the spots stayed as they're drawn.
pub fn App.preview(self) -> Plan {
  var plan = copy @plan()
  plan.rearrange(@shown_lineups())
  plan
}

pub fn App.selected_break(self) -> Break? {
  if @pane is :lanes { @plan().breaks.get(@lane_index) } else { none }
}

pub fn App.selected_spot(self) -> Spot? {
  match @pane {
    :lanes => (try @plan().breaks.get(@lane_index)).lineup.get(@spot_index)
    :promises => @plan().deals.get(@deal_index)?.spot
  }
}

// The selected advertiser, or the one whose spot is selected.
pub fn App.selected_deal(self) -> Size? {
  spot = try @selected_spot()
  @plan().deals.find_where(deal => deal.spot.advertiser == spot.advertiser)
}

pub fn App.switch_pane(edit self) {
  @pane = if @pane is :lanes { :promises } else { :lanes }
}

pub fn App.move_cursor(edit self, down: Int, right: Int) {
  if @pane is :promises {
    @deal_index = nearest_index(@deal_index + down, @plan().deals.size)
  } else {
    @select(@lane_index + down, @spot_index + right)
  }
}

fn App.select(edit self, lane_index: Int, spot_index: Int) {
  @lane_index = nearest_index(lane_index, @plan().breaks.size)
  places = if @mode is :carrying(_, others) {
    others[@lane_index].size + 1
  } else {
    @shown_lineups().get(@lane_index)?.size else 0
  }

  @spot_index = nearest_index(spot_index, places)
}

fn nearest_index(wanted: Int, count: Size) -> Size { max(min(wanted, count - 1), 0) }

// Leaves whatever was under way, and puts the cursors on things that exist.
pub fn App.browse(edit self) {
  @mode = :browsing
  @select(@lane_index, @spot_index)
  @deal_index = nearest_index(@deal_index, @plan().deals.size)
}

fn App.refuse(edit self, refusal: Refusal) { @notice = :warning(refusal.message()) }

fn App.attempt(edit self, change: Change) {
  @history.apply(change) catch refusal { return @refuse(refusal) }
  @browse()
}

pub fn App.undo(edit self) {
  @history.undo() catch refusal { return @refuse(refusal) }
  @browse()
  @notice = notices.undone
}

// From a lane this lifts the selected spot. From the promises it takes a new one.
pub fn App.pick_up(edit self) {
  spot = @selected_spot() else return
  var others = @plan().lineups()
  if @selected_break() is some(source) {
    if source.status is :aired { return @refuse(:has_aired(source.name)) }
    others[@lane_index].remove(@spot_index)
  } else if others.is_empty() {
    return @refuse(:no_breaks)
  }

  @mode = :carrying(spot, others)
  @pane = :lanes
}

// Drops the carried spot, or takes the proposal that's shown.
pub fn App.accept(edit self) {
  claim if (old self).mode is :choosing(offered, shown)
      and offered.get(shown) is some(proposal)
      and (old self).history.plan.allows(proposal.lineups) {
    @history.plan.lineups() == proposal.lineups
  }

  @attempt(:rearrange(@shown_lineups()))
}

// This needs no notice about terms, since taking a spot out never puts another off them.
pub fn App.take_out(edit self) {
  if @pane is :promises or @selected_spot() is none { return }
  var lineups = @plan().lineups()
  lineups[@lane_index].remove(@spot_index)
  @attempt(:rearrange(lineups))
}

// All the breaks change at once, so that one undo puts everything back.
pub fn App.clear_off_terms(edit self) {
  // **Nobody has fewer showings,** under any ending.
  claim @history.plan.deals == (old @history).plan.deals
  claim every deal in @history.plan.deals {
    every games: Int {
      forecast.times_seen(@history.plan.breaks, deal, games)
        >= forecast.times_seen((old @history).plan.breaks, deal, games)
    }
  }

  before = copy @plan()
  @history.apply(:rearrange(clearing.lineups(before))) catch refusal { return @refuse(refusal) }
  @browse()
  @notice = notices.after_clearing(before, @plan())
}

pub fn App.open(edit self, form: Form) { @mode = :filling_in(form) }

pub fn App.edit_selection(edit self) {
  match @pane {
    :lanes if @lane_index < @plan().breaks.size => @open(forms.existing_break(@plan(), @lane_index))
    :promises if @deal_index < @plan().deals.size =>
      @open(forms.existing_deal(@plan(), @deal_index))
    else => {}
  }
}

pub fn App.edit_terms(edit self) {
  at = @selected_deal() else return @refuse(:no_advertiser_selected)
  @open(forms.deal_terms(@plan(), at))
}

pub fn App.delete_selection(edit self) {
  match @pane {
    :lanes if @lane_index < @plan().breaks.size => @attempt(:remove_break(@lane_index))
    :promises if @deal_index < @plan().deals.size => @attempt(:remove_deal(@deal_index))
    else => {}
  }
}

// If the form is refused, it stays open. Returns the label of the field at fault, if there's one.
pub fn App.submit(edit self) -> Text? {
  :filling_in(form) = copy @mode else return none
  change = form.change(@plan()) catch mistake {
    @open(Form { ..form, problem: mistake.message })
    return mistake.label
  }

  before = copy @plan()
  @history.apply(change) catch refusal {
    @open(Form { ..form, problem: refusal.message() })
    return none
  }

  @select_addition(change, before)
  @browse()
  @notice = notices.after_form(form.subject, before, @plan())
  none
}

// If the change added a break or an advertiser, the cursor goes to it.
fn App.select_addition(edit self, change: Change, before: Plan) {
  match change {
    :add_break(_, stage, _, near) =>
      (@pane, @lane_index) = (:lanes, before.index_for_break(stage, near))
    :add_deal(_) => (@pane, @deal_index) = (:promises, before.deals.size)
    else => {}
  }
}

// Airing can't be undone, so it has to be confirmed.
pub fn App.ask_to_air(edit self) {
  if @selected_break() is none { return @refuse(:no_break_selected) }
  var trial = copy @plan()
  trial.air(@lane_index) catch refusal { return @refuse(refusal) }
  @mode = :confirming_air
}

pub fn App.air(edit self) {
  @attempt(:air(@lane_index))
  @select(@plan().breaks.find_where(lane => lane.status is :open) else @lane_index, 0)
  if notices.after_airing(@plan()) is some(notice) { @notice = notice }
}

pub fn App.toggle_lost(edit self) {
  lane = @selected_break() else return @refuse(:no_break_selected)
  @attempt(if lane.status.is_lost() { :reopen(@lane_index) } else { :lose(@lane_index) })
  if lane.status is :open and notices.after_losing(@plan()) is some(notice) { @notice = notice }
}

pub fn App.propose(edit self) {
  offered = proposals.find(@plan())
  if offered.is_empty() {
    @notice = notices.no_proposal(@plan())
  } else {
    @mode = :choosing(offered, 0)
  }
}

pub fn App.show_next_proposal(edit self) {
  if edit @mode is :choosing(offered, shown) { shown = (shown + 1) % offered.size }
}
