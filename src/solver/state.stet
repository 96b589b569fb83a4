// The built-in solver's partly filled grid, which works out what follows from each assumption.
import /src/goal { Goal }
import /src/grid { Square }
import /src/hebrew { Letter, Word, letter_count }
import /src/protocol { Board, Job }
import /src/region { Limit, Region }
import ./candidates { Candidates, Shelf }
import ./dead_ends { DeadEnds }
import ./favorites { Favorites }
import ./scoring { Floor, Span }
import ./trail { Cause, Contradiction, Trail }

// A position in a slot.
pub data Place { slot: Int, at: Int }

// A state that `undo_to` can return to.
pub type Mark { change_count: Int, replaced_count: Int }

// What a slot had before it was narrowed, for undoing.
type Replaced { slot: Int, candidates: Candidates, floor_reason: Frozen<Region>? }

pub type State {
  pub readonly slots: List<List<Square>>,
  pub readonly places: List<List<Place>>,  // Where each square is.
  pub readonly trail: Trail,
  pub readonly candidates: List<Candidates>,
  pub readonly stuck_counts: List<Int>,        // How many contradictions each slot has met.
  pub readonly favorites: Frozen<Favorites>?,  // If there are any, the board has their tags.
  shelves: Map<Size, Shelf>,
  dead_ends: DeadEnds,
  earlier_fills: List<Set<Word>>,
  min_changes: Size,
  goal: Goal,
  floor_reasons: List<Frozen<Region>?>,  // Why each slot has lost its weakest words, if it has.
  replaced: List<Replaced> = [],
  followed: Int = 0,  // How many of the trail's changes have been followed up.
}

pub fn State.new(board: Board, job: Job, take favorites: Frozen<Favorites>? = none) -> State {
  var shelves = Map<Size, Shelf>(), places = List.filled(board.squares.size, List<Place>())
  for slot, squares in board.slots {
    if not shelves.has(squares.size) {
      shelves[squares.size] = Shelf.new(squares.size, board.words, job.scores)
    }

    for at, square in squares { places[square].push(Place { slot, at }) }
  }

  State {
    slots: board.slots,
    places,
    trail: Trail.new(board.squares),
    candidates: board.slots.map(squares => shelves[squares.size].every_word()),
    stuck_counts: List.filled(board.slots.size, 0),
    favorites,
    shelves,
    dead_ends: DeadEnds.new(board.squares.size),
    earlier_fills: job.earlier_fills.map(entries => Set.of(entries)),
    min_changes: job.min_changes,
    goal: job.goal,
    floor_reasons: List.filled(board.slots.size, none),
  }
}

// Works out what follows from the board alone. This and the next three fail with a Contradiction.
pub fn State.narrow_all(edit self) {
  for slot in 0..@slots.size { @narrow(slot) }
  @follow_changes()
}

pub fn State.assume(edit self, limit: Limit) {
  @trail.impose(limit, :assumed)
  if @trail.letters[limit.square].is_empty() {
    fail Contradiction { state: @trail.state_of([limit.square]) }
  }

  @follow_changes()
}

// Rules out `last`, which is the only limit of the dead end that doesn't hold.
pub fn State.avoid(edit self, last: Limit, dead_end: Region) {
  @trail.avoid(last, Frozen.of(dead_end))
  @follow_changes()
}

// Steers clear of a dead end from now on. Nothing that holds at this point may be undone later.
pub fn State.add_dead_end(edit self, dead_end: Region) {
  @dead_ends.add(dead_end, edit @trail)
  @follow_changes()
}

pub fn State.mark(self) -> Mark {
  Mark { change_count: @trail.changes.size, replaced_count: @replaced.size }
}

pub fn State.undo_to(edit self, mark: Mark) {
  @trail.undo_to(mark.change_count)
  @followed = mark.change_count
  while @replaced.size > mark.replaced_count and @replaced.pop() is some(earlier) {
    @candidates[earlier.slot] = earlier.candidates
    @floor_reasons[earlier.slot] = earlier.floor_reason
  }
}

// How many of the slot's candidates have each letter there.
pub fn State.letter_counts(self, place: Place) -> [Int; letter_count] {
  @candidates[place.slot].letter_counts(@shelves[@slots[place.slot].size], place.at)
}

pub fn State.needs_favorite(self) -> Bool {
  @favorites is some(favorites) and scoring.needs_favorite(@goal, @spans(), favorites.plain_score)
}

fn State.follow_changes(edit self) {
  loop {
    @follow_letters()
    @follow_goal()
    if @followed == @trail.changes.size { break }
  }

  @check_favorites()
}

fn State.follow_letters(edit self) {
  while @followed < @trail.changes.size {
    square = @trail.changes[@followed].limit.square
    @followed += 1
    @dead_ends.follow(square, edit @trail)
    for index in 0..@places[square].size {
      Place { slot, at } = @places[square][index]
      if not @candidates[slot].letters[at].is_within(@trail.letters[square]) { @narrow(slot) }
    }
  }
}

// Takes away the words that are too weak for the goal.
fn State.follow_goal(edit self) {
  if @goal.is_empty() { return }
  floors = scoring.floors(@goal, @spans()) catch e { fail @blame(e.slots) }
  for Floor { slot, score, weaker } in floors {
    @replace_candidates(slot, @candidates[slot].at_least(@shelf_of(slot), score))
    @floor_reasons[slot] = Frozen.of(@letters_in(weaker))
    @narrow(slot)
  }
}

// Fails if too few favorites can still be placed.
fn State.check_favorites(edit self) {
  favorites = @favorites else return
  scoring.count_favorites(@goal, @spans(), favorites, @trail.letters) catch e {
    tags = @trail.state_of(favorites.tag_squares)
    fail Contradiction { state: Region { limits: @blame(e.slots).state.limits + tags.limits } }
  }
}

fn State.spans(self) -> List<Span> {
  List.filled_by(@slots.size, slot => {
    shelf = @shelf_of(slot)
    Span { worst: @candidates[slot].worst_score(shelf), best: @candidates[slot].best_score(shelf) }
  })
}

fn State.shelf_of(self, slot: Int) -> read Shelf { @shelves[@slots[slot].size] }

fn State.narrow(edit self, slot: Int) {
  pattern = @slots[slot].map(square => @trail.letters[square])
  left = @candidates[slot].narrowed(@shelves[pattern.size], pattern)
  if left.count == 0 {
    var contradiction = @blame([slot])
    if @floor_reasons[slot] is some(reason) { contradiction.state.limits.extend(reason.limits) }
    fail contradiction
  }

  cause: Cause = if @floor_reasons[slot] is some(it) {
    :outscored(slot, it)
  } else {
    :narrowed(slot)
  }

  for at, square in @slots[slot] {
    @trail.impose(Limit { square, letters: left.letters[at] }, copy cause)
  }

  @replace_candidates(slot, left)
  if @clash_with(slot) is some(slots) { fail @blame(slots) }
}

fn State.replace_candidates(edit self, slot: Int, take left: Candidates) {
  candidates = replace(edit @candidates[slot], left)
  @replaced.push(Replaced { slot, candidates, floor_reason: @floor_reasons[slot] })
}

// The slot's word, once it has only one candidate.
fn State.word_in(self, slot: Int) -> [Letter]? {
  index = try @candidates[slot].only()
  @shelves[@slots[slot].size].words[index]
}

// If the slot's word is a repeat, or one too many from an earlier fill, returns the slots involved.
fn State.clash_with(self, slot: Int) -> List<Int>? {
  word = try @word_in(slot)
  for other, squares in @slots {
    if other != slot and squares.size == word.size and @word_in(other) == word {
      return [slot, other]
    }
  }

  for entries in @earlier_fills {
    if not entries.has(word) { continue }
    var unchanged = List<Int>()
    for other in 0..@slots.size {
      if @word_in(other) is some(entry) and entries.has(entry) { unchanged.push(other) }
    }

    if @slots.size - unchanged.size < @min_changes { return unchanged }
  }

  none
}

fn State.blame(edit self, slots: [Int]) -> Contradiction {
  for slot in slots { @stuck_counts[slot] += 1 }
  Contradiction { state: @letters_in(slots) }
}

fn State.letters_in(self, slots: [Int]) -> Region {
  @trail.state_of(slots.flat_map(slot => @slots[slot]))
}
