// A list may have a few words that score above a great many plain ones, and guessing letters would
// hardly ever spell one. So each slot gets one more square, and each word one more letter, its tag,
// which says which favorite it is. Then one guess places a favorite, and one lost letter rules that
// place out.
import /src/grid { Square }
import /src/hebrew { Letter, Word, letter_count }
import /src/letter_set { LetterSet, all_letters, no_letters }
import /src/protocol { Board, Job, Reply }
import /src/region { Limit }
import /src/word_list { Score, top_score }

const plain_tag: Letter = 0

// Words that are any commoner turn up by chance.
const min_plain_per_favorite = 10

// The slots of one size, and its favorites from the best down. If there are more favorites than
// tags, neighbors share one.
type Group { tag_squares: List<Square> = [], favorites: List<(Letter, Score)> = [] }

pub type Favorites {
  pub readonly plain_score: Score,         // The favorites are the words that score more.
  pub readonly tag_squares: List<Square>,  // One for each slot, after the board's own squares.
  board_size: Size,                        // How many squares the board has without them.
  tags: Map<Word, Letter>,
  groups: List<Group>,
}

// The lowest score that far more words have than beat, if any do. Any choice is safe.
pub fn plain_score_of(scores: [Score]) -> Score? {
  var counts = [0; top_score + 1], above = scores.size
  for score in scores { counts[score] += 1 }
  for score, count in counts {
    above -= count
    if above > 0 and above * min_plain_per_favorite <= count { return Score(score) }
  }

  none
}

pub fn Favorites.new(board: Board, scores: [Score], plain_score: Score) -> Favorites {
  require scores.size == board.words.size

  tag_squares = List.filled_by(board.slots.size, slot => Square(board.squares.size + slot))
  var groups = Map<Size, Group>(), tags = Map<Word, Letter>()
  for slot, squares in board.slots {
    groups.get_or_insert(squares.size, Group {}).tag_squares.push(tag_squares[slot])
  }

  liked = List.filled_by(scores.size, at => at).filter(at => scores[at] > plain_score)
  for size, edit group in groups {
    best_first = liked.filter(at => board.words[at].size == size).sorted_by(at => -scores[at])
    for rank, at in best_first {
      tag = Letter(1 + rank * (letter_count - 1) / best_first.size)
      tags[board.words[at]] = tag
      group.favorites.push((tag, scores[at]))
    }
  }

  Favorites {
    plain_score,
    tag_squares,
    board_size: board.squares.size,
    tags,
    groups: groups.values(),
  }
}

// The same question with the tags added. Its fills are the same too, since a word has one tag.
pub fn Favorites.tagged(self, board: Board, job: Job) -> (Board, Job) {
  slots = List.filled_by(board.slots.size, at => board.slots[at] + [@tag_squares[at]])
  squares = board.squares + slots.map(_ => all_letters)
  earlier_fills = job.earlier_fills.map(entries => @with_tags(entries))
  var near = copy job.near
  if not near.is_empty() {
    near.append(board.slots.map(slot => @tag_of(slot.map(square => job.near[square]))))
  }

  (Board { squares, slots, words: @with_tags(board.words) }, Job { ..job, earlier_fills, near })
}

// Nobody else knows of the tags, so a fill loses them, and a dead end that names one isn't sent.
pub fn Favorites.untagged(self, take reply: Reply) -> Reply? {
  match reply {
    :fill(fill) => :fill(fill[..@board_size])
    :dead_end(dead_end) if dead_end.limits.any(it => @is_tag(it.square)) => none
    else => reply
  }
}

pub fn Favorites.is_tag(self, square: Square) -> Bool { square >= @board_size }

fn Favorites.tag_of(self, word: Word) -> Letter { @tags.get(word) else plain_tag }

fn Favorites.with_tags(self, words: [Word]) -> List<Word> {
  words.map(word => word + [@tag_of(word)])
}

// The best scores that favorites could have in a fill with these letters, from the lowest up. Each
// counts once, however many slots it fits.
pub fn Favorites.in_reach(self, letters: [LetterSet]) -> List<Int> {
  var scores = List<Int>()
  for group in @groups {
    var tags = no_letters
    for square in group.tag_squares { tags = tags.union(letters[square]) }
    room = group.tag_squares.count(square => letters[square] != LetterSet.only(plain_tag))
    end = scores.size + room
    for (tag, score) in group.favorites {
      if scores.size == end { break }
      if tags.has(tag) { scores.push(score) }
    }
  }

  scores.sorted()
}

// Each guess that would place a favorite which has no place yet.
pub fn Favorites.placements(self, letters: [LetterSet]) -> List<Limit> {
  var guesses = List<Limit>()
  for group in @groups {
    var unplaced = [0; letter_count]
    for (tag, _) in group.favorites { unplaced[tag] += 1 }
    for square in group.tag_squares.filter(it => letters[it].count() == 1) {
      for tag in letters[square].iter() { unplaced[tag] -= 1 }
    }

    for square in group.tag_squares.filter(it => letters[it].count() >= 2) {
      for tag in letters[square].iter() {
        if unplaced[tag] > 0 { guesses.push(Limit { square, letters: LetterSet.only(tag) }) }
      }
    }
  }

  guesses
}

test plain_score_of {
  [50; 10] + [90]                => 50
  [50; 9] + [90]                 => none
  [50; 10]                       => none
  [10, 20] + [50; 20] + [60, 90] => 50
  [40; 20] + [60; 20] + [90]     => 60
  []                             => none
}
