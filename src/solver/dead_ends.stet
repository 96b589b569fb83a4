// The dead ends that the solver steers clear of. One only matters when all but one of its limits
// hold, so each is looked at only when one of two limits that don't hold yet has its square change.
import /src/grid { Square }
import /src/region { Limit, Region }
import ./trail { Contradiction, Trail }

// `first` and `second` are the positions of the two limits that are watched.
type Watched { dead_end: Frozen<Region>, first: Int, second: Int }

type Watch { id: Int, limit: Limit }

pub type DeadEnds { watched: List<Watched> = [], watches: List<List<Watch>> }

pub fn DeadEnds.new(square_count: Size) -> DeadEnds {
  DeadEnds { watches: List.filled(square_count, List<Watch>()) }
}

// What the trail holds now must never be undone, since the limits that hold aren't watched.
pub fn DeadEnds.add(edit self, dead_end: Region, edit trail: Trail) {
  limits = dead_end.limits
  if not limits.all(limit => trail.allows(limit)) { return }
  match List.filled_by(limits.size, at => at).filter(at => not trail.holds(limits[at])) {
    [] => fail Contradiction { state: dead_end }
    [last] => trail.avoid(limits[last], Frozen.of(dead_end))
    [first, second, ..] => {
      @watch(@watched.size, limits[first])
      @watch(@watched.size, limits[second])
      @watched.push(Watched { dead_end: Frozen.of(dead_end), first, second })
    }
  }
}

// Call this when a square has lost letters. It rules out whatever would complete a dead end.
pub fn DeadEnds.follow(edit self, square: Square, edit trail: Trail) {
  for index in reverse 0..@watches[square].size {
    Watch { id, limit } = @watches[square][index]
    if trail.holds(limit) and @move_watch(id, limit, edit trail) is some(next) {
      @watches[square].swap_remove(index)
      @watch(id, next)
    }
  }
}

fn DeadEnds.watch(edit self, id: Int, limit: Limit) {
  @watches[limit.square].push(Watch { id, limit })
}

// Returns a limit to watch in place of one that has come to hold, or none if that one is to stay.
fn DeadEnds.move_watch(edit self, id: Int, held: Limit, edit trail: Trail) -> Limit? {
  edit watched = @watched[id]
  limits = watched.dead_end.limits
  if limits[watched.first] != held { swap(edit watched.first, edit watched.second) }
  other = limits[watched.second]
  if not trail.allows(other) { return none }
  for at, limit in limits {
    if at != watched.second and not trail.holds(limit) {
      watched.first = at
      return limit
    }
  }

  if trail.holds(other) { fail Contradiction { state: Region { limits } } }
  trail.avoid(other, watched.dead_end)
  none
}
