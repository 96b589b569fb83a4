// How the grid, the word list and the options are read, and what is refused.
import server/scenarios { CommandResult, run_command, write_file }
import ./helpers { fill_with, only_fill, with_puzzle, with_two_slots }

with scenarios

test "a fill keeps the theme, and crosses final letters with ordinary ones" {
  with_puzzle("....\n.##.\nacross 1 1 יד רם", "ים מן אב", () => {
    expect fill_with("") == CommandResult {
      stdout: """
        Fill 1
        י ד ר מ
        מ # # נ
        across 1 1 יד רם
        down 1 1 ים
        down 1 4 מן

        Found 1 fill. No other fill differs enough.

        """,
    }
  })
}

test "dashes and opening quotes take no square, and are printed as spelled" {
  with_puzzle("......", "תל–אביב — שלום", () => {
    expect fill_with("") == only_fill("ת ל א ב י ב\nacross 1 1 תל–אביב")
  })

  with_puzzle("...\n.##\n.##\nacross 1 1 צה“ל", "צ‘יפ „ים” דוב", () => {
    expect fill_with("") == only_fill("צ ה ל\nי # #\nפ # #\nacross 1 1 צה“ל\ndown 1 1 צ‘יפ")
  })
}

test "a ligature is two letters in a length and a crossing, and is printed as spelled" {
  with_puzzle("....\n##.#\n##.#", "צװת ידע ורד", () => {
    expect fill_with("") == only_fill("צ ו ו ת\n# # ר #\n# # ד #\nacross 1 1 צװת\ndown 1 3 ורד")
  })

  with_puzzle("...\n##.\n##.\nacross 1 1 נױ", "ורד ײן יין", () => {
    expect fill_with("") == only_fill("נ ו י\n# # י\n# # נ\nacross 1 1 נױ\ndown 1 3 ײן")
  })
}

test "a word with a ligature repeats the one with its two letters" {
  with_puzzle("...\n###\n...", "ײן יין", () => {
    expect fill_with("") == CommandResult {
      exit_code: 1,
      stdout: """
        The grid is impossible: every piece has been ruled out.
        This corner can't be filled, whatever the rest of the grid holds:
        ? ? ?
        # # #
        ? ? ?
        across 1 1 (1 listed word of 3 letters)
        across 3 1 (1 listed word of 3 letters)

        """,
    }
  })
}

test "in a list with no scores, each word has 50" {
  with_puzzle("..", "אב", () => {
    expect fill_with("--min-score 50") == only_fill("א ב\nacross 1 1 אב")
    expect fill_with("--min-score 51").stdout
      .starts_with("Left out 1 word scoring under 51.\nThe grid is impossible")
  })
}

test "a word under --min-score is as if unlisted, in a corner too" {
  with_puzzle("...\n###\n...", "מים;60 שור;20 שיר;29", () => {
    expect fill_with("--min-score 30") == CommandResult {
      exit_code: 1,
      stdout: """
        Left out 2 words scoring under 30.
        The grid is impossible: every piece has been ruled out.
        This corner can't be filled, whatever the rest of the grid holds:
        ? ? ?
        # # #
        ? ? ?
        across 1 1 (1 listed word of 3 letters)
        across 3 1 (1 listed word of 3 letters)

        """,
    }
  })
}

test "a score, or a --min-score, that isn't from 0 to 100 is refused" {
  with_puzzle("..", "אב;100 אם;101", () => {
    expect fill_with("") == CommandResult {
      exit_code: 2,
      stderr: "crossfill: words:2: expected a score after the semicolon, as a whole number from 0 to 100\n",
    }

    write_file("words", "אב")
    expect fill_with("--min-score {each(-1, 101)}").exit_code == 2
  })
}

test "bad input is refused" {
  with_two_slots(() => {
    write_file("latin", "אב\nab\n")
    expect run_command("fill grid latin") == CommandResult {
      exit_code: 2,
      stderr: "crossfill: latin:2: \"a\" (U+0061) isn't a Hebrew letter\n",
    }

    expect run_command("fill nowhere words")
      == CommandResult { exit_code: 2, stderr: "crossfill: nowhere: no such file or folder\n" }
    expect run_command("solve", input: "square א\n") == CommandResult {
      exit_code: 2,
      stderr: "crossfill: line 2: the job stops before its `end` line\n",
    }

    for option in ["--jobs 0", "--fills 0", "--differ 0", "--differ 101", "--piece-time 0s"] {
      expect fill_with(option).exit_code == 2
    }
  })
}

test "an error shows the character that's in the file, unless it's a control" {
  (grid_text, words, message) = each(
    ("..", "אב קפé", `words:2: "é" (U+00E9)`),
    ("...\nacross 1 1 אבל…", "אבל", `grid:2: "…" (U+2026)`),
    ("..", "אב מה?", `words:2: "?" (U+003F)`),
    ("..", "אב קפe\u{0301}", `words:2: "e" (U+0065)`),
    ("..", "אב א\\ב", `words:2: "\" (U+005C)`),
    ("..", "אב א😀", `words:2: "😀" (U+1F600)`),
    ("..", "אב א\tב", "words:2: U+0009"),
    ("..", "אב א\u{009b}ב", "words:2: U+009B"),
    ("..", "אב א\u{2028}ב", "words:2: U+2028"),
  )

  with_puzzle(grid_text, words, () => {
    expect fill_with("")
      == CommandResult { exit_code: 2, stderr: "crossfill: {message} isn't a Hebrew letter\n" }
  })
}

test "a byte-order mark, CR LF, spaces in a row, a Hebrew direction and points are all read" {
  with_puzzle("\u{feff}. . . .\r\n. # # .\r\nמאוזן 1 1 יד רם\r\n", "יָם\r ---\r מן\r אב\r ", () => {
    expect fill_with("")
      == only_fill("י ד ר מ\nמ # # נ\nacross 1 1 יד רם\ndown 1 1 יָם\ndown 1 4 מן")
  })
}

test "a white square that's in no slot is refused" {
  with_puzzle("..#.", "אב", () => {
    expect fill_with("") == CommandResult {
      exit_code: 2,
      stderr: "crossfill: grid:1: the white square in column 4 is in no entry\n",
    }
  })
}
