// The words that a fill may use.
import unicode
import ./hebrew { Letter, Word }

// Spellings that put the same letters in the grid are one word, which keeps the first of them.
pub type WordList { spellings: Map<Word, Text> = Map(), by_size: Map<Size, List<Word>> = Map() }
  claim every word, _ in @spellings { @by_size.get(word.size) is some(words) and words.has(word) }

// A mistake in one of the columnist's files.
pub data BadLine { number: Int, problem: Text }

// Reads a word or a phrase from each line that isn't blank.
pub fn WordList.parse(text: Str) -> WordList {
  var list = WordList {}
  for index, line in hebrew.without_invisibles(text).lines() {
    spelling = unicode.trim(line)
    word = hebrew.read(spelling) catch e { fail BadLine { number: index + 1, problem: "{e}" } }
    if not word.is_empty() and not list.has(word) { list.add(word, spelling) }
  }

  list
}

fn WordList.add(edit self, word: Word, spelling: Str) {
  @by_size.get_or_insert(word.size, []).push(word)
  @spellings[word] = spelling
}

pub fn WordList.has(self, word: [Letter]) -> Bool { @spellings.has(word) }

pub fn WordList.of_size(self, size: Size) -> [Word] {
  claim every word: [Letter] {
    if @has(word) and word.size == size { result.has(word) }
  }

  @by_size.get(size) else []
}

// Returns the word as the list spells it, with its final letters and spaces.
pub fn WordList.spelling(self, word: [Letter]) -> Text? { @spellings.get(word) }

test "spellings of the same letters are one word" {
  list = WordList.parse("\u{feff}שלום\r\n\n  בית ספר \nשָׁלוֹם\nשלומ")
  expect list.of_size(4) == [hebrew.read("שלומ")] and list.of_size(5).is_empty()
  expect list.of_size(6) == [hebrew.read("ביתספר")]
  expect list.spelling(hebrew.read("שלומ")) == "שלום"
  expect list.spelling(hebrew.read("ביתספר")) == "בית ספר"
  expect list.spelling(hebrew.read("בית")) is none
}

test "a list has the words of its file, and no others" (words: List<Word>, other: Word) {
  list = WordList.parse(words.map(word => "\u{00a0}{hebrew.write(word)}\t").join("\n"))
  for word in words + [other] {
    is_listed = words.has(word) and not word.is_empty()
    expect list.has(word) == is_listed
    expect list.of_size(word.size).count(it => it == word) == Int(is_listed)
    if is_listed { expect list.spelling(word) == hebrew.write(word) }
  }
}

expect WordList.parse("אב\n\nאב;50") fails BadLine {
  number: 3,
  problem: `";" (U+003B) isn't a Hebrew letter`,
}
