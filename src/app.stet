// Where the engineer is in the capture, and how she moves. This module draws nothing.
//
// The state is copied at every key, so whatever grows with the capture is Frozen.
import ./capture { Capture }
import ./groups { Group }

pub type Screen = groups(List<Group>)

pub data Visit { screen: Frozen<Screen>, selected: Size = 0 }

pub type App { pub readonly capture: Frozen<Capture>, pub readonly current: Visit }

pub fn App.new(take capture: Capture) -> App {
  everything = List<Size>.filled_by(capture.requests.size, at => at)
  current = Visit { screen: Frozen.of(Screen.groups(groups.find(capture.requests, everything))) }
  App { capture: Frozen.of(capture), current }
}

pub fn App.select(edit self, row: Size) { @current.selected = row }
