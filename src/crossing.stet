// Chooses where to split a piece. Any choice is safe, and a good one gives two halves of even work.
import ./hebrew { Letter, letter_count }
import ./letter_set { LetterSet, no_letters }
import ./narrowing
import ./puzzle { Puzzle }
import ./region { Limit }

// For each letter, how many ways there are to choose the words through a square.
type Tally { slot_count: Int = 0, ways: [Int; letter_count] = [1; letter_count] }

// Picks the undecided crossing that the fewest pairs of candidates fit, and about half of its
// letters. If every crossing is decided it picks another square, and if those are too, none.
pub fn choose_cut(puzzle: Puzzle, bounds: [LetterSet]) -> Limit? {
  tallies = tally_squares(puzzle, bounds)
  undecided = List.filled_by(bounds.size, square => square).filter(it => bounds[it].count() >= 2)
  square = try undecided.min_by(it => (-tallies[it].slot_count, tallies[it].ways.sum()))
  Limit { square, letters: even_half(bounds[square], tallies[square].ways) }
}

fn tally_squares(puzzle: Puzzle, bounds: [LetterSet]) -> List<Tally> {
  var tallies = List.filled(bounds.size, Tally {})
  for slot in puzzle.slots {
    var counts = List.filled(slot.squares.size, [0; letter_count])
    narrowing.each_candidate(puzzle, slot, bounds, word => {
      for at, letter in word { counts[at][letter] += 1 }
    })

    for at, square in slot.squares {
      tallies[square].slot_count += 1
      for letter in 0..letter_count { tallies[square].ways[letter] *= counts[at][letter] }
    }
  }

  tallies
}

// Deals out the letters, the commonest first, each to the half that has fewer ways so far.
fn even_half(letters: LetterSet, ways: [Int]) -> LetterSet {
  var half = no_letters, lead = 0
  for letter in letters.iter().list().sorted_by(it => -ways[it]) {
    if lead <= 0 {
      half = half.union(LetterSet.only(letter))
      lead += ways[letter]
    } else {
      lead -= ways[letter]
    }
  }

  half
}
