// The state of the interface, and what the scheduler can do to it. This knows nothing about the
// screen or the keys.
import ./history { History }
import ./plans { Plan }

pub type Pane = lanes | promises

pub data App {
  history: History,
  pane: Pane = :lanes,
  // The selected break, the position in it, and the selected deal. Each is 0 if there are none.
  lane: Size = 0,
  position: Size = 0,
  deal: Size = 0,
}

pub fn App.new(plan: Plan) -> App { App { history: History.new(plan) } }

pub fn App.plan(self) -> read Plan { @history.plan }

pub fn App.switch_pane(edit self) {
  @pane = if @pane is :lanes { :promises } else { :lanes }
}

pub fn App.move_cursor(edit self, down: Int, right: Int) {
  if @pane is :promises {
    @deal = nearest_index(@deal + down, @plan().deals.size)
  } else {
    @lane = nearest_index(@lane + down, @plan().breaks.size)
    @position = nearest_index(@position + right, @plan().breaks.get(@lane)?.lineup.size else 0)
  }
}

fn nearest_index(wanted: Int, count: Size) -> Size { max(min(wanted, count - 1), 0) }
