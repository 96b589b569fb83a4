// Which fills a list with scores gives, and when they're called the best possible.
import exec { Script }
import server/scenarios { run_command, write_file }
import /src/hebrew
import /src/puzzle { Percent }
import /src/samples { ScoredSample, letters }
import ./helpers {
  Jobs, answer, better_choices, built_in, each_is_best, fill_from, fill_with, headings, only_fill,
  printed_fills, silence, with_puzzle, with_three_scores,
}

with scenarios

// Spaces in a line of the list are written as underscores.
fn scored_output(grid_text: Str, words: Str, options: Str = "") -> Text {
  var output = ""
  with_puzzle(grid_text, "", () => {
    write_file("words", words.replace(" ", "\n").replace("_", " "))
    result = fill_with(options)
    expect result.exit_code == 0
    output = result.stdout
  })

  output
}

// Every word of this size over the first letters of the alphabet.
fn every_word(size: Size, letter_count: Size) -> Text {
  List
    .filled_by(letter_count.pow(size), n => {
      hebrew.write(
        List.filled_by(size, at => hebrew.Letter(n / letter_count.pow(at) % letter_count))
      )
    })
    .join(" ")
}

test "the fill with the better lowest score comes first, whatever its average" {
  expect scored_output("....\n.###\n.###", "שלום;95 שור;20 מכתב;50 מים;45") == """
    Fill 1 (lowest 45, average 47)
    מ כ ת ב
    י # # #
    מ # # #
    across 1 1 מכתב;50
    down 1 1 מים;45

    Fill 2 (lowest 20, average 57)
    ש ל ו מ
    ו # # #
    ר # # #
    across 1 1 שלום;95
    down 1 1 שור;20

    Found 2 fills. No other fill differs enough.
    Each is the best possible.

    """
}

test "one unavoidable weak word doesn't excuse others" {
  words = "משפחה;20 מים;100 הר;30 שולחן;20 שיר;25 שור;50 נס;20 נר;40"
  expect scored_output(".....\n.###.\n.####", words, "--fills 1") == """
    Fill 1 (lowest 20, average 36)
    ש ו ל ח נ
    ו # # # ר
    ר # # # #
    across 1 1 שולחן;20
    down 1 1 שור;50
    down 1 5 נר;40

    Found 1 fill.
    Each is the best possible.

    """
}

test "a later fill is the best of those that differ enough" {
  words = "משפחה;80 מלך;60 מים;70 הד;40 הר;90"
  expect scored_output(".....\n.###.\n.####", words, "--differ 60") == """
    Fill 1 (lowest 70, average 80)
    מ ש פ ח ה
    י # # # ר
    מ # # # #
    across 1 1 משפחה;80
    down 1 1 מים;70
    down 1 5 הר;90

    Fill 2 (lowest 40, average 60)
    מ ש פ ח ה
    ל # # # ד
    כ # # # #
    across 1 1 משפחה;80
    down 1 1 מלך;60
    down 1 5 הד;40

    Found 2 fills. No other fill differs enough.
    Each is the best possible.

    """
}

test "a later line corrects a word's score, or bans it" {
  words = "שלום;10 מכתב;99 תפוח אי־שם_;_70_ שלומ;80 אישם מכתב;0 ענבר;49"
  expect scored_output("....", words) == """
    Left out 1 word scoring under 1.
    Fill 1 (lowest 80, average 80)
    ש ל ו מ
    across 1 1 שלום;80

    Fill 2 (lowest 70, average 70)
    א י ש מ
    across 1 1 אי־שם;70

    Fill 3 (lowest 50, average 50)
    ת פ ו ח
    across 1 1 תפוח;50

    Found 3 fills.
    Each is the best possible.

    """
}

test "a theme entry has no score, and is never left out" {
  themed = "....\n.###\n.###\nacross 1 1 שלום;95"
  expect scored_output(themed, "שלום;0 שור;29 שיר;30 שמש;60", "--min-score 30") == """
    Left out 2 words scoring under 30.
    Fill 1 (lowest 60, average 60)
    ש ל ו מ
    מ # # #
    ש # # #
    across 1 1 שלום
    down 1 1 שמש;60

    Fill 2 (lowest 30, average 30)
    ש ל ו מ
    י # # #
    ר # # #
    across 1 1 שלום
    down 1 1 שיר;30

    Found 2 fills. No other fill differs enough.
    Each is the best possible.

    """
}

test "--min-score 0 allows a banned word" {
  expect scored_output("...\n###\n...\nacross 1 1 מים", "מים;100 שור;0", "--min-score 0 --fills 1")
    == """
      Fill 1 (lowest 0, average 0)
      מ י מ
      # # #
      ש ו ר
      across 1 1 מים
      across 3 1 שור;0

      Found 1 fill.
      Each is the best possible.

      """
}

test "a fill that's all theme has a plain heading" {
  expect scored_output("..\nacross 1 1 אב", "אב;70")
    == only_fill("א ב\nacross 1 1 אב").stdout + each_is_best
}

test "the best fills are those that trying every fill finds" (
  sample: ScoredSample,
  differ: Percent,
  jobs: Jobs,
) {
  with_puzzle(sample.plain.shape.text, sample.lines(), () => {
    result = run_command("fill grid words --differ {differ} --jobs {jobs}")
    count = printed_fills(result.stdout).size
    expect better_choices(sample, differ, result.stdout).is_empty()
    expect result.exit_code == if count == 0 { 1 } else { 0 }
    expect result.stdout.ends_with(each_is_best) == (count > 0)
    expect result.stdout.contains("No other fill") == (0 < count < 3)
    expect not result.stderr.contains("solver")
  })
}

test "solvers that know nothing of scores find the best fills too" (
  sample: ScoredSample,
  differ: Percent,
  jobs: Jobs,
) {
  with_puzzle(sample.plain.shape.text, sample.lines(), () => {
    others = ["", "--solver built-in"][differ % 2]
    result =
      run_command("fill grid words --differ {differ} --jobs {jobs} --solver score-blind {others}")
    expect better_choices(sample, differ, result.stdout).is_empty()
    expect result.exit_code == 1 or result.stdout.ends_with(each_is_best)
    expect not result.stderr.contains("solver")
  })
}

test "once a solver is caught out, what it had ruled out of the best fills is found" {
  with_puzzle("..#...", "אב;20 בא;60 גא;70 אאא;30 בבב;80 גגג;90", () => {
    Exec.register_once("liar", answer("fill {each("אבאאא", "גאגגג")}"))
    for _ in 0..each(0..6) { Exec.register_once("liar", answer("none")) }
    Exec.register("liar", answer("fill תתתתת"))
    Exec.register(built_in, silence())
    result = run_command("fill grid words --solver liar --solver score-blind --jobs 1 --fills 9")
    expect result.stderr.contains("liar sent a wrong fill")
    in_order = "גאגגג גאבבב באגגג באבבב גאאאא באאאא אבגגג אבבבב אבאאא"
    expect printed_fills(result.stdout) == in_order.words().map(it => letters(it))
  })
}

test "a search that's cut short prints the best that it found, and calls none the best possible" {
  with_three_scores(() => {
    (afterward, reason) = each(
      (silence(), "Time ran out"),
      (Script { code: 1 }, "Every solver failed"),
      (Script { runnable: false }, "Every solver failed"),
    )

    for fill in ["אב", "אג"] { Exec.register_once("mine", answer("fill {fill}")) }
    Exec.register("mine", afterward)
    result = fill_with("--solver mine --jobs 1 --fills {each(2, 3)} --time 5m")
    expect result.exit_code == 0
    expect headings(result.stdout)
      == ["Fill 1 (lowest 60, average 60)", "Fill 2 (lowest 20, average 20)"]
    expect result.stdout.ends_with("\nFound 2 fills. {reason}, so there may be better ones.\n")
  })
}

test "with scores and no fill, the ending is the usual one" {
  with_three_scores(() => {
    Exec.register("silent", silence())
    result = fill_with("--solver silent --jobs 1 --time 5s")
    expect result.exit_code == 3
    expect result.stdout.starts_with("Found 0 fills. Time ran out with 1 piece still open")
  })
}

test "whatever fails or is late, no fill is called the best unless it is" {
  with_puzzle("..#...", "אב;20 בא;60 גא;70 אאא;30 בבב;80", () => {
    result = simulate(() => {
      run_command("fill grid words --jobs 3 --differ 100 --piece-time 20ms --time 1m")
    })

    expect not result.stdout.contains("impossible") and result.exit_code != 1
    if result.stdout.contains("No other fill") or result.stdout.contains(each_is_best) {
      expect printed_fills(result.stdout) == [letters("גא בבב"), letters("בא אאא")]
    }
  })
}

test "nothing beats a fill that has the only favorite" {
  with_puzzle(".....\n.#.#.\n.....\n.#.#.\n.....", "{every_word(5, 4)} בגדאב;90", () => {
    best = """
      Fill 1 (lowest 50, average 56)
      ב ג ד א ב
      א # א # א
      א א א א א
      א # א # א
      א א א א ב
      across 1 1 בגדאב;90
      across 3 1 אאאאא;50
      across 5 1 אאאאב;50
      down 1 1 באאאא;50
      down 1 3 דאאאא;50
      down 1 5 באאאב;50

      """
    expect fill_from(best, "--fills 1").stdout == "{best}\nFound 1 fill.\n{each_is_best}"
  })
}

test "nor does a favorite that fits nowhere leave anything to look for" {
  with_puzzle("...#...\n.#.#.#.\n...#...", "{every_word(3, 5)} בגד;90 שיר;90", () => {
    best = """
      Fill 1 (lowest 50, average 55)
      ב ג ד # א א א
      א # א # ב # ב
      א א ב # א א ג
      across 1 1 בגד;90
      across 1 5 אאא;50
      across 3 1 אאב;50
      across 3 5 אאג;50
      down 1 1 באא;50
      down 1 3 דאב;50
      down 1 5 אבא;50
      down 1 7 אבג;50

      """
    expect fill_from(best, "--fills 1").stdout == "{best}\nFound 1 fill.\n{each_is_best}"
  })
}

test "a favorite is placed only where its crossings can be filled" {
  others = "בגדהוז".char_list()
  plain = others.flat_map(second => others.map(third => "א{second}{third}")).join(" ")
  expect scored_output("...\n.##", "{plain} שן שיר;90 מים;100 אב;70", "--fills 1") == """
    Fill 1 (lowest 50, average 70)
    ש י ר
    נ # #
    across 1 1 שיר;90
    down 1 1 שן;50

    Found 1 fill.
    Each is the best possible.

    """
}
