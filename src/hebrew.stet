// Hebrew as a crossword sees it: 22 letters, with no final forms, vowel points or spaces.
import unicode

pub const letter_count = 22

// A position in the alphabet, from alef to tav.
pub type Letter = u8 where it < letter_count
pub type Word = List<Letter>

const alphabet: List<Char> = "אבגדהוזחטיכלמנסעפצקרשת".char_list()

pub data NotHebrew { char: Char }

NotHebrew is Shown {
  fn text(self) -> Text {
    code = "U+{Int(@char).hex(4).upper_ascii()}"
    name = if @char.is_unsafe_to_print() { code } else { "\"{@char}\" ({code})" }
    "{name} isn't a Hebrew letter"
  }
}

pub table letter_of(char: Char) -> Letter? {
  'א'        => 0
  'ב'        => 1
  'ג'        => 2
  'ד'        => 3
  'ה'        => 4
  'ו'        => 5
  'ז'        => 6
  'ח'        => 7
  'ט'        => 8
  'י'        => 9
  'כ' or 'ך' => 10
  'ל'        => 11
  'מ' or 'ם' => 12
  'נ' or 'ן' => 13
  'ס'        => 14
  'ע'        => 15
  'פ' or 'ף' => 16
  'צ' or 'ץ' => 17
  'ק'        => 18
  'ר'        => 19
  'ש'        => 20
  'ת'        => 21
  else       => none
}

// Unicode has the 27 forms in a row, with each final form just before its ordinary one.
pub proof fn final_forms_are_ordinary(first: Char, second: Char) {
  require 'א' <= first < second <= 'ת'

  claim letter_of(first) is not none and letter_of(second) is not none
  claim (letter_of(first) == letter_of(second))
    == (first is 'ך' | 'ם' | 'ן' | 'ף' | 'ץ' and Int(second) == Int(first) + 1)
}

pub proof fn nothing_else_is_a_letter(char: Char) {
  claim (letter_of(char) is not none) == ('א' <= char <= 'ת')
}

// Removes what an editor adds to Hebrew text unseen, such as direction marks and a byte-order mark.
pub fn without_invisibles(text: Str) -> Text {
  var visible = ""
  for char in text.chars {
    if not unicode.is_default_ignorable(char) { visible.push_char(char) }
  }

  visible
}

// Vowel points, spaces, hyphens and the marks in an abbreviation are written, but fill no square.
fn takes_no_square(char: Char) -> Bool {
  char is ' ' | '-' | '\u{2010}' | '־' | '\'' | '"' | '׳' | '\u{05f4}' | '’' | '”'
    or unicode.category(char).label == "Mn"
}

// These fill no square either, but the small and vertical forms that decompose to them are refused.
fn is_dash_or_opening_quote(char: Char) -> Bool {
  char is '\u{2013}' | '\u{2014}' | '\u{2018}' | '\u{201c}' | '\u{201e}'
}

// Returns the letters that a word or a phrase puts in the grid.
pub fn read(spelling: Str) -> Word {
  // A refusal names a character that the columnist typed.
  claim if fails NotHebrew { char: named } { spelling.char_list().has(named) }

  var word = Word()
  for char in spelling.chars {
    if letter_of(char) is some(letter) {
      word.push(letter)
    } else if not takes_no_square(char) and not is_dash_or_opening_quote(char) {
      word.append(decomposed(char) else fail NotHebrew { char })
    }
  }

  word
}

// The letters in a character that stands for others, such as a letter together with its point.
fn decomposed(char: Char) -> Word? {
  var word = Word()
  for part in unicode.nfkd("{char}").chars {
    if ligature_letters(part) is some(pair) {
      for letter in pair.chars { word.push(try letter_of(letter)) }
    } else if not takes_no_square(part) {
      word.push(try letter_of(part))
    }
  }

  word
}

// Unicode doesn't decompose the Yiddish ligatures.
table ligature_letters(char: Char) -> Str? {
  '\u{05f0}' => "וו"
  '\u{05f1}' => "וי"
  '\u{05f2}' => "יי"
  else       => none
}

// Writes the letters in their ordinary forms.
pub fn write(letters: [Letter]) -> Text {
  var text = ""
  for letter in letters { text.push_char(alphabet[letter]) }
  text
}

expect write(read("ךםןףץ")) == "כמנפצ"
expect write(read("שָׁלוֹם")) == "שלומ"
expect write(read("\u{fb2a}יר")) == "שיר"
expect write(read("בית־ספר")) == "ביתספר"
expect write(read("ראש השנה")) == "ראשהשנה"
expect write(read("צה\"ל")) == "צהל"
expect read("שלוm") fails NotHebrew { char: 'm' }
expect read("קפé") fails NotHebrew { char: 'é' }
expect read("אבל…") fails NotHebrew { char: '…' }
expect without_invisibles("\u{feff}\u{200f}אב\u{202c}") == "אב"

test "what is written reads back the same" (word: Word) { expect read(write(word)) == word }

test "a space, a hyphen, a geresh or gershayim takes no square, however it's typed" {
  spaces = " \u{00a0}\u{2009}"
  hyphens = "-\u{05be}\u{2010}\u{2011}"
  geresh = "'\u{05f3}\u{2019}"
  gershayim = "\"\u{05f4}\u{201d}"
  for mark in "{spaces}{hyphens}{geresh}{gershayim}".chars { expect read("א{mark}ב") == [0, 1] }
}

test "every vowel point and cantillation mark takes no square" {
  for code in 0x0591..=0x05c7 {
    mark = Char.of(u32(code)) else panic("it's in the Hebrew block")
    if mark is '\u{05c0}' | '\u{05c3}' | '\u{05c6}' {  // These three are punctuation.
      expect read("א{mark}ב") fails NotHebrew { .. }
    } else {
      expect read("א{mark}ב") == [0, 1]
    }
  }
}

// Skipping one would join two words, or put a word in the list that the columnist never wrote.
test "any other ASCII character is refused" {
  for byte in u8(0)..128 {
    if byte is not ' ' | '-' | '\'' | '"' { expect read("א{Char(byte)}ב") fails NotHebrew { .. } }
  }
}

test "each character is read as the letters that it stands for, or else refused" {
  typeset = Map.of_pairs([
    ('\u{2013}', ""),
    ('\u{2014}', ""),
    ('\u{2018}', ""),
    ('\u{201c}', ""),
    ('\u{201e}', ""),
    ('\u{05f0}', "וו"),
    ('\u{05f1}', "וי"),
    ('\u{05f2}', "יי"),
    ('\u{fb1f}', "יי"),  // This is U+05F2 with a vowel point.
  ])

  marks = " -\u{05be}\u{2010}'\u{05f3}\u{2019}\"\u{05f4}\u{201d}".char_list()
  for code in u32(0)..=0x10ffff {
    char = Char.of(code) else continue
    parts = unicode.nfkd(typeset.get(char) else "{char}")
      .char_list()
      .filter(part => not marks.has(part) and unicode.category(part).label != "Mn")
    if parts.all(part => 'א' <= part <= 'ת') {
      expect read("{char}") == parts.filter_map(part => letter_of(part))
    } else {
      expect read("{char}") fails NotHebrew { char }
    }
  }
}

expect read("אבגדהוזחטיכלמנסעפצקרשת") == List.filled_by(letter_count, at => Letter(at))
