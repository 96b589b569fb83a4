// The words that a fill may use.
import unicode
import ./hebrew { Letter, Word }

// Spellings that put the same letters in the grid are one word, which keeps the first of them.
pub type WordList { spellings: Map<Word, Text> }

// A mistake in one of the columnist's files.
pub data BadLine { number: Int, problem: Text }

// Reads a word or a phrase from each line that isn't blank.
pub fn WordList.parse(text: Str) -> WordList {
  var spellings = Map<Word, Text>()
  for index, line in hebrew.without_invisibles(text).lines() {
    spelling = unicode.trim(line)
    word = hebrew.read(spelling) catch e { fail BadLine { number: index + 1, problem: "{e}" } }
    if not word.is_empty() and not spellings.has(word) { spellings[word] = spelling }
  }

  WordList { spellings }
}

pub fn WordList.has(self, word: [Letter]) -> Bool { @spellings.has(word) }

pub fn WordList.words(self) -> List<Word> { @spellings.keys() }

// Returns the word as the list spells it, with its final letters and spaces.
pub fn WordList.spelling(self, word: [Letter]) -> Text? { @spellings.get(word) }

test "spellings of the same letters are one word" {
  list = WordList.parse("\u{feff}שלום\r\n\n  בית ספר \nשָׁלוֹם\nשלומ")
  expect list.words().map(word => hebrew.write(word)) == ["שלומ", "ביתספר"]
  expect list.spelling(hebrew.read("שלומ")) == "שלום"
  expect list.spelling(hebrew.read("ביתספר")) == "בית ספר"
  expect list.spelling(hebrew.read("בית")) is none
}

expect WordList.parse("אב\n\nאב;50") fails BadLine {
  number: 3,
  problem: "U+003B isn't a Hebrew letter",
}
