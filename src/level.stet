// One level of a group: an opened call, and what its time on the critical path went to.
import ./groups { Group }
import ./profile { Node, Profile, LevelRow, time_of }
import ./request { Request }
import ./span { Micros }

pub type Level {
  pub readonly group: Frozen<Group>,
  pub readonly profile: Frozen<Profile>,
  pub readonly trail: List<Size>,  // The nodes from the top of a tree down to the opened one.
  pub readonly rows: List<LevelRow>,
  pub readonly shows_off_path: Bool,
}
  // The rows add up to the opened call, and leave out none of its children but those she has
  // hidden.
  claim @trail.size > 0 and @profile.is_level(@trail[@trail.size - 1], @shows_off_path, @rows)

pub fn Level.first(requests: [Request], group: Group) -> Level {
  // It opens on the main call, whose time is all of the requests' time.
  claim result.trail == [0] and result.group.members == group.members
  claim result.profile.has_all_of(requests, group.members)

  profile = Profile(requests, group.members)
  Level {
    group: Frozen.of(group),
    rows: profile.level(0, false),
    profile: Frozen.of(profile),
    trail: [0],
    shows_off_path: false,
  }
}

fn Level.at(self, take trail: List<Size>, shows_off_path: Bool) -> Level {
  rows = @profile.level(trail[trail.size - 1], shows_off_path)
  Level { group: @group, profile: @profile, trail, rows, shows_off_path }
}

pub fn Level.opened(self) -> read Node { @profile.nodes[@trail[@trail.size - 1]] }

pub fn Level.top(self) -> read Node { @profile.nodes[@trail[0]] }

// Returns the node that a row stands for, which for its own time is the opened one.
pub fn Level.node_of(self, row: LevelRow) -> read Node {
  match row {
    :own => @opened()
    :awaited(at) | :off_path(at) | :stray(at) => @profile.nodes[at]
  }
}

// Returns the time that a row shows, if it shows any.
pub fn Level.time_on_path(self, row: LevelRow) -> Micros? {
  claim (result else 0) == time_of(@profile.nodes, @trail[@trail.size - 1], row)

  match row {
    :own => @opened().own
    :awaited(at) => @profile.nodes[at].total
    :off_path(_) | :stray(_) => none
  }
}

// Returns the level below a row, or none if nothing is below it.
pub fn Level.below(self, row: LevelRow) -> Level? {
  // Any call that made others can be opened.
  claim if row is :awaited(at) | :off_path(at) | :stray(at)
      and @profile.nodes[at].children.size > 0 {
    result is some(level) and identical(level.profile, @profile) and level.trail.last() == at
  }

  if @node_of(row).children.is_empty() { return none }

  match row {
    :own => none
    :awaited(at) | :off_path(at) => @at(@trail + [at], @shows_off_path)
    :stray(at) => @at([at], @shows_off_path)
  }
}

pub fn Level.with_off_path_toggled(self) -> Level {
  claim result.shows_off_path != @shows_off_path
  claim identical(result.profile, @profile) and result.trail == @trail

  @at(@trail, not @shows_off_path)
}

pub fn Level.off_path_count(self) -> Size {
  @opened().children.count(child => @profile.nodes[child].total == 0)
}
