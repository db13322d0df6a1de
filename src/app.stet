// Where the engineer is in the capture, and how she moves. This module draws nothing.
//
// The state is copied at every key, so whatever grows with the capture is Frozen.
import ./capture { Capture }
import ./comparison { Comparison }
import ./evidence { Evidence }
import ./filter { BadRange, Filter, Range, Selection, passes }
import ./groups { Group, Shape, are_alike }
import ./level { Level }
import ./request { Request }
import ./sides { Sides }
import ./timeline { Timeline }

pub type Screen =
  | groups(List<Group>)
  | services(Shape)
  | level(Level)
  | requests(Group)
  | timeline(Timeline)
  | clocks
  | comparison(Comparison)
  | evidence(Evidence)

pub data Visit { screen: Frozen<Screen>, selected: Size = 0 }

// An open dialog, with what's been chosen or typed in it so far.
pub type Prompt = page(selected: Text?) | durations(Text, BadRange?)

pub type App {
  pub readonly capture: Frozen<Capture>,
  pub readonly filter: Filter,
  pub readonly selection: Frozen<Selection>,
  pub readonly current: Visit,
  pub prompt: Prompt? = none,
  earlier: List<Visit> = [],  // The screens that she came through, to go back to.
}
  // The screen that she's on is right for her filter, and so is each one that she can go back to.
  claim @filter.has_range(@capture.requests, @selection.range)
  claim is_right(@current.screen, @capture.requests, @filter.page, @selection.range)
  claim every visit in @earlier {
    is_right(visit.screen, @capture.requests, @filter.page, @selection.range)
  }

spec fn is_right(screen: Screen, requests: [Request], page: Text?, range: Range) -> Bool {
  match screen {
    :groups(groups) => are_grouped(requests, page, range, groups)
    :level(level) => level.profile.has_all_of(requests, level.group.members)
    :timeline(timeline) =>
      requests.get(timeline.request) is some(request) and request.is_outlined_by(timeline.rows)
    :comparison(comparison) =>
      comparison.sides.are_split_by(requests, range) and comparison.is_of(requests)
    :services(_) | :requests(_) | :clocks | :evidence(_) => true
  }
}

// Each request that passes is listed once, with just those that are like it. No other is listed.
spec fn are_grouped(requests: [Request], page: Text?, range: Range, listed: [Group]) -> Bool {
  opaque
  (every at, request in requests {
    passes(request, page, range) == any group in listed { group.members.has(at) }
  })
    and (every a, group in listed {
      group.members.all_distinct(at => at) and every b, other in listed {
        a == b or every at in group.members { not other.members.has(at) }
      }
    })
    and every group in listed {
      every a in group.members {
        a < requests.size and every b, request in requests {
          group.members.has(b) == (passes(request, page, range) and are_alike(requests[a], request))
        }
      }
    }
}

pub fn App.new(take capture: Capture) -> App {
  // She starts on the groups of all the requests.
  claim identical(result.capture.value, old capture) and result.filter == Filter {}
  claim result.current.screen.value is :groups(_)

  App.at_groups(Frozen.of(capture), Filter {})
}

fn App.at_groups(take capture: Frozen<Capture>, take filter: Filter) -> App {
  selection = filter.apply(capture.requests)
  screen = Screen.groups(groups.find(capture.requests, selection.chosen))
  App {
    capture,
    filter,
    selection: Frozen.of(selection),
    current: Visit { screen: Frozen.of(screen) },
  }
}

// Starts again from the list of groups, with another filter.
pub fn App.narrow(edit self, take filter: Filter) {
  claim identical(@capture, old @capture) and @filter == old filter
  claim @current.screen.value is :groups(_)

  self = App.at_groups(@capture, filter)
}

pub fn App.select(edit self, row: Size) { @current.selected = row }

fn App.go_to(edit self, take screen: Screen, selected: Size = 0) {
  proved require is_right(screen, @capture.requests, @filter.page, @selection.range)

  @earlier.push(replace(edit @current, Visit { screen: Frozen.of(screen), selected }))
}

// Opens the selected row, if there's anything in it.
pub fn App.open(edit self) {
  // A group opens on its own first level, and a request on its own timeline.
  claim if (old @current).screen.value is :groups(groups)
      and groups.get(old @current.selected) is some(group) {
    @current.screen.value is :level(level)
      and level.trail == [0]
      and level.group.members == group.members
  }

  claim if (old @current).screen.value is :requests(group) {
    @current.screen.value is :timeline(timeline)
      and group.members.get(old @current.selected) == timeline.request
  }

  row = @current.selected
  var selected = 0
  next: Screen? = match @current.screen.value {
    :groups(groups) =>
      groups.get(row).map(group => Screen.level(Level.first(@capture.requests, group)))
    :level(level) => level.below(level.rows[row]).map(below => Screen.level(below))
    :requests(group) => Screen.timeline(Timeline(@capture.requests, group.members[row]))
    :comparison(comparison) if comparison.breakdown is :operations =>
      comparison.machines(@capture.requests, row).map(machines => Screen.comparison(machines))
    :comparison(comparison) =>
      comparison.evidence(@capture.requests, row).map(found => Screen.evidence(found))
    :evidence(evidence) => {
      timeline = Timeline(@capture.requests, evidence.examples[row].request)
      selected = evidence.worst_call(@capture.requests[timeline.request], timeline.rows)
      Screen.timeline(timeline)
    }
    :services(_) | :timeline(_) | :clocks => none
  }

  if next is some(screen) { @go_to(screen, selected) }
}

// Lists the requests of the group that's selected or open, or those behind a comparison's row.
pub fn App.list_requests(edit self) {
  row = @current.selected
  next: Screen? = match @current.screen.value {
    :groups(groups) => groups.get(row).map(group => Screen.requests(group))
    :level(level) => Screen.requests(level.group.value)
    :comparison(comparison) =>
      comparison.evidence(@capture.requests, row).map(found => Screen.evidence(found))
    :services(_) | :requests(_) | :timeline(_) | :clocks | :evidence(_) => none
  }

  if next is some(screen) { @go_to(screen) }
}

// Compares the chosen requests for the selected group's page with its faster ones.
pub fn App.compare(edit self) {
  claim if (old @current).screen.value is :groups(groups)
      and groups.get(old @current.selected) is some(group) {
    @current.screen.value is :comparison(comparison)
      and comparison.sides.page == group.shape.page
      and comparison.sides.baseline is :below_range
      and comparison.breakdown is :operations
  }

  :groups(groups) = @current.screen.value else return
  group = groups.get(@current.selected) else return
  sides = Frozen.of(Sides(@capture.requests, group.shape.page, @selection.range, :below_range))
  @go_to(:comparison(Comparison(@capture.requests, sides, :operations)))
}

pub fn App.list_services(edit self) {
  :groups(groups) = @current.screen.value else return
  group = groups.get(@current.selected) else return
  @go_to(:services(group.shape))
}

pub fn App.list_clocks(edit self) { @go_to(:clocks) }

pub fn App.depth(self) -> Size { @earlier.size }

pub fn App.go_back(edit self) {
  if @earlier.pop() is some(visit) { @current = visit }
}

// Shows or hides the calls that held nothing up. The selection stays on its row, if that's left.
pub fn App.toggle_off_path(edit self) {
  match @current.screen.value {
    :level(level) => {
      toggled = level.with_off_path_toggled()
      selected = toggled.rows.find(level.rows[@current.selected]) else 0
      @current = Visit { screen: Frozen.of(Screen.level(toggled)), selected }
    }
    :comparison(comparison) => {
      toggled = comparison.with_off_path_toggled()
      row = comparison.shown.get(@current.selected)
      selected = toggled.shown.find_where(at => at == row) else 0
      @current = Visit { screen: Frozen.of(Screen.comparison(toggled)), selected }
    }
    :groups(_) | :services(_) | :requests(_) | :timeline(_) | :clocks | :evidence(_) => {}
  }
}

// Switches a list of operations to its other baseline. The selection stays on its operation, if
// that's still shown.
pub fn App.switch_baseline(edit self) {
  claim identical(self, App { ..old self, current: @current })
  claim if (old @current).screen.value is :comparison(before) and before.breakdown is :operations {
    @current.screen.value is :comparison(after)
      and after == before.with_baseline_switched(@capture.requests, @selection.range)
  } else {
    identical(@current, old @current)
  }

  :comparison(comparison) = @current.screen.value else return
  if comparison.breakdown is not :operations { return }

  switched = comparison.with_baseline_switched(@capture.requests, @selection.range)
  subject = comparison.row(@current.selected)?.subject
  selected = switched.shown.find_where(at => switched.rows[at].subject == subject) else 0
  @current = Visit { screen: Frozen.of(Screen.comparison(switched)), selected }
}
