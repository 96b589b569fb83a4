// The record of a search: the pieces that are still open, the dead ends, and the fills so far.
// It starts no solver and reads no clock, and nothing but its methods can rule a piece out.
import ./crossing
import ./fill_index { FillIndex }
import ./goal { Goal, is_wanted, without_weak_words }
import ./hebrew { Letter }
import ./letter_set { LetterSet }
import ./narrowing
import ./pool { SolverId }
import ./puzzle { Fill, Puzzle, changes, changes_are_mutual, is_fill }
import ./reach { is_in_reach }
import ./region { Region, is_in, is_within }

pub type PieceId = distinct Int

pub data Piece {
  id: PieceId,
  region: Region,
  bounds: List<LetterSet>,  // The letters that narrowing left in each square.
  time_limit: Duration,     // How long a solver may work on it.
}

// A region in which a solver said that no fill meets the goal and differs enough from the ones that
// were found.
pub data DeadEnd { region: Region, solver: SolverId }

pub type Search {
  pub readonly puzzle: Puzzle,
  pub readonly min_changes: Size,
  pub readonly goal: Goal,
  pub readonly strong: Puzzle,                 // The puzzle with only the words that suit the goal.
  pub readonly pieces: List<Piece> = [],       // Oldest first.
  pub readonly dead_ends: List<DeadEnd> = [],  // Oldest first.
  pub readonly fills: List<Fill> = [],
  pub readonly spares: List<Fill> = [],  // Valid fills that were no better, or too like another.
  pub readonly stuck_counts: List<Int>,  // How often each slot has run out of candidates.
  index: FillIndex,
  pieces_made: Int = 0,
}
  claim identical(@index.puzzle, @puzzle) and @index.fills == @fills
  claim every fill in @fills { is_fill(@puzzle, fill) }
  claim every fill in @spares { is_fill(@puzzle, fill) }
  claim are_varied(@puzzle, @fills, @min_changes)
  claim every fill: [Letter] {
    if is_wanted(@puzzle, @goal, fill) { is_wanted(@strong, @goal, fill) }
  }

  // Only a solver's own word can make the search overlook a fill.
  claim every fill: [Letter] {
    if @wants(fill) { is_open(fill, @pieces) or is_dead(fill, @dead_ends) }
  }

  // An id is never given out twice, so a job can't be mistaken for one on a newer piece.
  claim every piece in @pieces { Int(piece.id) < @pieces_made }
  claim @pieces.all_distinct(piece => piece.id)

  claim are_apart(@pieces)
  claim every piece in @pieces { is_bounded(@strong, piece) }

// With no goal, that's every fill.
pub spec fn Search.wants(self, fill: [Letter]) -> Bool { is_wanted(@puzzle, @goal, fill) }

pub spec fn is_open(fill: [Letter], pieces: [Piece]) -> Bool {
  any piece in pieces { is_in(fill, piece.region) }
}

pub spec fn is_dead(fill: [Letter], dead_ends: [DeadEnd]) -> Bool {
  any dead_end in dead_ends { is_in(fill, dead_end.region) }
}

// Any two of the fills differ enough, whichever of them is compared with the other.
pub spec fn are_varied(puzzle: Puzzle, fills: [Fill], min_changes: Int) -> Bool {
  every one in 0..fills.size {
    every other in 0..fills.size {
      one == other or changes(puzzle, fills[one], fills[other]) >= min_changes
    }
  }
}

// No fill is in two pieces.
spec fn are_apart(pieces: [Piece]) -> Bool {
  every fill: [Letter] { pieces.count(piece => is_in(fill, piece.region)) <= 1 }
}

spec fn is_bounded(puzzle: Puzzle, piece: Piece) -> Bool {
  every fill: [Letter] {
    if is_fill(puzzle, fill) and is_in(fill, piece.region) { is_within(fill, piece.bounds) }
  }
}

// It's new or has just been reopened, so its first piece has every fill.
pub spec fn Search.is_unsearched(self) -> Bool { @dead_ends.is_empty() and @pieces.size <= 1 }

// Begins with one piece that has every fill, or with none if narrowing shows that there's no fill.
// It looks for fills that meet the goal, and differ enough from those that it's given.
pub fn Search.new(
  take puzzle: Puzzle,
  min_changes: Size,
  time_limit: Duration,
  take goal: Goal = [],
  take fills: List<Fill> = [],
) -> Search {
  proved require every fill in fills { is_fill(puzzle, fill) }
  proved require are_varied(puzzle, fills, min_changes)

  claim identical(result.puzzle, old puzzle) and result.min_changes == min_changes
  claim result.is_unsearched() and result.fills == old fills and result.goal == old goal

  var stuck_counts = List.filled(puzzle.slots.size, 0), pieces = List<Piece>()
  strong = without_weak_words(puzzle, goal)
  if bounds_for(strong, goal, Region {}, edit stuck_counts) is some(bounds) {
    pieces.push(Piece { id: PieceId(0), region: Region {}, bounds, time_limit })
  }

  index = FillIndex.new(puzzle, fills)
  Search { puzzle, min_changes, goal, strong, pieces, fills, stuck_counts, index, pieces_made: 1 }
}

// Replaces a piece with its halves, which go to the back of the line with the given time limit. A
// half is left out only if narrowing shows that it has no fill that meets the goal.
pub fn Search.split(edit self, id: PieceId, time_limit: Duration) {
  // This is all that a timeout does, and it rules out nothing.
  claim every fill: [Letter] {
    if @wants(fill) { is_open(fill, @pieces) == is_open(fill, old @pieces) }
  }

  claim @dead_ends == old @dead_ends and @fills == old @fills

  at = @pieces.find_where(piece => piece.id == id) else return
  parent = @pieces.remove(at)
  cut = crossing.choose_cut(@strong, parent.bounds) else {
    @pieces.push(Piece { ..parent, time_limit })
    return
  }

  (first, second) = parent.region.split(cut)
  for half in [first, second] {
    if bounds_for(@strong, @goal, half, edit @stuck_counts) is some(bounds) {
      @pieces.push(Piece { id: PieceId(@pieces_made), region: half, bounds, time_limit })
      @pieces_made += 1
    }
  }
}

// Narrows a region. Returns none if that shows that it has no fill that meets the goal.
fn bounds_for(
  puzzle: Puzzle,
  goal: Goal,
  region: Region,
  edit stuck_counts: [Int],
) -> List<LetterSet>? {
  claim every fill: [Letter] {
    if is_wanted(puzzle, goal, fill) and is_in(fill, region) { result is not none }
  }

  claim every fill: [Letter] {
    if is_fill(puzzle, fill) and is_in(fill, region) and result is some(bounds) {
      is_within(fill, bounds)
    }
  }

  match narrowing.narrow(puzzle, region) {
    :open(bounds) => if is_in_reach(puzzle, goal, bounds) { bounds } else { none }
    :stuck(slot) => {
      stuck_counts[slot] += 1
      none
    }
  }
}

// Takes a solver's word for a dead end, and rules out each piece that lies wholly inside it.
pub fn Search.add_dead_end(edit self, dead_end: DeadEnd) {
  claim @dead_ends == old @dead_ends + [dead_end] and @fills == old @fills

  @dead_ends.push(dead_end)
  @pieces.retain(piece => not dead_end.region.covers(piece.bounds))
}

// A split is exact, so it may make a half that lies wholly inside an earlier dead end.
pub fn Search.rule_out_dead_halves(edit self) {
  claim @dead_ends == old @dead_ends and @fills == old @fills

  @pieces.retain(piece => not @dead_ends.any(dead_end => dead_end.region.covers(piece.bounds)))
}

// The dead ends that could save work in this piece, whichever piece they were found in.
pub fn Search.dead_ends_in(self, piece: Piece) -> List<Region> {
  @dead_ends.filter(dead_end => dead_end.region.touches(piece.bounds)).map(it => it.region)
}

// A later dead end may have been built on an earlier one, so only the first is surely at fault.
pub fn Search.first_to_rule_out(self, fill: Fill) -> SolverId? {
  claim (result is not none) == is_dead(fill, @dead_ends)

  @dead_ends.first_where(dead_end => dead_end.region.has(fill))?.solver
}

// Forgets every dead end, and opens the whole puzzle again as one piece. The fills are kept.
pub fn Search.reopen(edit self, time_limit: Duration) {
  claim @is_unsearched() and @fills == old @fills
  claim every piece in @pieces { Int(piece.id) >= old @pieces_made }

  fresh = Search.new(@puzzle, @min_changes, time_limit, @goal)
  @strong = fresh.strong
  @pieces = fresh.pieces.map(whole => Piece { ..whole, id: PieceId(@pieces_made) })
  @pieces_made += 1
  @dead_ends.clear()
  @stuck_counts = fresh.stuck_counts
}

pub fn Search.add_stuck(edit self, slot: Size, count: u32) { @stuck_counts[slot] += count }

pub type Judgment =
  | kept
  | invalid
  | no_better        // It falls short of the goal.
  | too_close(Size)  // The first of `fills` that it's too much like.

// Keeps a solver's fill if it's valid, meets the goal and differs enough from every fill so far.
pub fn Search.offer(edit self, fill: Fill) -> Judgment {
  claim (result is :kept)
    == (@wants(fill)
      and every other in old @fills { changes(@puzzle, fill, other) >= @min_changes })

  claim @fills == if result is :kept { old @fills + [fill] } else { old @fills }

  if not @puzzle.accepts(fill) { return :invalid }
  if @index.first_too_like(fill, @min_changes) is some(at) {
    @spares.push(fill)
    return :too_close(at)
  }

  if goal.scores(@puzzle, fill) < @goal {
    @spares.push(fill)
    return :no_better
  }

  prove every other in @fills { changes(@puzzle, other, fill) >= @min_changes } by {
    changes_are_mutual(@puzzle, fill, other)
  }

  @index.add(fill)
  @fills.push(fill)
  :kept
}

pub fn Search.is_impossible(self) -> Bool {
  claim result == (@pieces.is_empty() and @fills.is_empty())

  // If the grid does have a fill, then some solver reported a dead end that wasn't one.
  claim if result {
    every fill: [Letter] {
      if @wants(fill) { is_dead(fill, @dead_ends) }
    }
  }

  @pieces.is_empty() and @fills.is_empty()
}
