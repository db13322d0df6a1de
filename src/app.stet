// Where the engineer is in the capture, and how she moves. This module draws nothing.
//
// The state is copied at every key, so whatever grows with the capture is Frozen.
import ./capture { Capture }
import ./filter { BadRange, Filter, Selection }
import ./groups { Group }
import ./level { Level }
import ./timeline { Timeline }

pub type Screen = groups(List<Group>) | level(Level) | requests(Group) | timeline(Timeline) | clocks

pub data Visit { screen: Frozen<Screen>, selected: Size = 0 }

// An open dialog, with what's been chosen or typed in it so far.
pub type Prompt = page(Size) | durations(Text, BadRange?)

pub type App {
  pub readonly capture: Frozen<Capture>,
  pub readonly filter: Filter,
  pub readonly selection: Frozen<Selection>,
  pub readonly current: Visit,
  pub prompt: Prompt? = none,
  earlier: List<Visit> = [],  // The screens that she came through, to go back to.
}

pub fn App.new(take capture: Capture) -> App { App.at_groups(Frozen.of(capture), Filter {}) }

fn App.at_groups(take capture: Frozen<Capture>, take filter: Filter) -> App {
  selection = filter.apply(capture.requests)
  screen = Screen.groups(groups.find(capture.requests, selection.chosen))
  App {
    capture,
    filter,
    selection: Frozen.of(selection),
    current: Visit { screen: Frozen.of(screen) },
  }
}

// Starts again from the list of groups, with another filter.
pub fn App.narrow(edit self, take filter: Filter) { self = App.at_groups(@capture, filter) }

// The dialog starts on the page that's in force. Its first row is for all pages.
pub fn App.ask_for_page(edit self) {
  at = if @filter.page is some(page) { @capture.pages.position(page) } else { none }
  @prompt = :page(at.map(position => position + 1) else 0)
}

pub fn App.select(edit self, row: Size) { @current.selected = row }

fn App.go_to(edit self, take screen: Screen) {
  @earlier.push(replace(edit @current, Visit { screen: Frozen.of(screen) }))
}

// Opens the selected row, if there's anything in it.
pub fn App.open(edit self) {
  row = @current.selected
  next: Screen? = match @current.screen.value {
    :groups(groups) =>
      groups.get(row).map(group => Screen.level(Level.first(@capture.requests, group)))
    :level(level) => level.below(level.rows[row]).map(below => Screen.level(below))
    :requests(group) => Screen.timeline(Timeline(@capture.requests, group.members[row]))
    :timeline(_) | :clocks => none
  }

  if next is some(screen) { @go_to(screen) }
}

// Lists the requests of the group that's selected or open.
pub fn App.list_requests(edit self) {
  group: Group? = match @current.screen.value {
    :groups(groups) => groups.get(@current.selected)
    :level(level) => level.group.value
    :requests(_) | :timeline(_) | :clocks => none
  }

  if group is some(found) { @go_to(:requests(found)) }
}

pub fn App.list_clocks(edit self) { @go_to(:clocks) }

pub fn App.depth(self) -> Size { @earlier.size }

pub fn App.go_back(edit self) {
  if @earlier.pop() is some(visit) { @current = visit }
}

// Shows or hides the calls that held nothing up. The selection stays on its row, if that's left.
pub fn App.toggle_off_path(edit self) {
  :level(level) = @current.screen.value else return
  toggled = level.with_off_path_toggled()
  selected = toggled.rows.find(level.rows[@current.selected]) else 0
  @current = Visit { screen: Frozen.of(Screen.level(toggled)), selected }
}
