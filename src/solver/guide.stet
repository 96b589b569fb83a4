// The letters that the solver tries first, when its job has a fill to start from. Much of a good
// fill can usually stay, and so can much of the fullest grid that the solver has lately reached.
import /src/grid { Square }
import /src/hebrew { Letter }
import /src/letter_set { LetterSet }

pub type Guide { letters: List<Letter>, most_decided: Int = 0 }

pub fn Guide.new(take fill: List<Letter>) -> Guide { Guide { letters: fill } }

// Returns none if the square can't hold its letter any more.
pub fn Guide.letter(self, square: Square, allowed: LetterSet) -> Letter? {
  if allowed.has(@letters[square]) { @letters[square] } else { none }
}

// Adopts the decided squares' letters, if there are more of them than there lately have been.
pub fn Guide.follow(edit self, squares: [LetterSet]) {
  decided = squares.count(it => it.count() == 1)
  if decided <= @most_decided { return }
  @most_decided = decided
  for square, allowed in squares {
    if allowed.count() == 1 and allowed.iter().first() is some(only) { @letters[square] = only }
  }
}

// Lets a slightly emptier grid take over, so that the solver isn't held to one that leads nowhere.
pub fn Guide.loosen(edit self) { @most_decided = @most_decided * 9 / 10 }
