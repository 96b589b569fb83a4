// Which fills a list without scores gives, and how many.
import server/scenarios { run_command, write_file }
import /src/hebrew
import /src/puzzle { Percent }
import /src/samples { Sample, drop_too_alike, model_changes }
import ./helpers {
  Jobs, answer, example_grid, fill_with, only_fill, printed_fills, with_puzzle, with_two_slots,
}

with scenarios

const few_words: Str = embed "../../example/few-words.txt"

test "README.md's example prints the fill that it shows" {
  with_puzzle(example_grid, "", () => {
    write_file("words", few_words)
    expect fill_with("") == only_fill("""
      מ ש פ ח ה
      ע # ר # ג
      י ר ח # ד
      י # # ז ר
      נ ה ר # ה
      across 1 1 משפחה
      across 3 1 ירח
      across 4 4 זר
      across 5 1 נהר
      down 1 1 מעיין
      down 1 3 פרח
      down 1 5 הגדרה
      """)
  })
}

test "the command agrees with trying every fill" (sample: Sample, differ: Percent, jobs: Jobs) {
  small = sample.puzzle()
  all_fills = sample.all_fills()
  with_puzzle(sample.shape.text, sample.words().join(" "), () => {
    result = run_command("fill grid words --fills 4 --differ {differ} --jobs {jobs}")
    expect result.stderr == "" and result.exit_code == if all_fills.is_empty() { 1 } else { 0 }

    var left = copy all_fills
    found = printed_fills(result.stdout)
    for printed in found {
      expect left.has(printed)
      drop_too_alike(edit left, small, printed, differ)
    }

    expect found.size == 4 or left.is_empty()
  })
}

test "whatever fails or is late, no fill is wrong and none is ruled out" {
  with_two_slots(() => {
    result = simulate(() => {
      run_command("fill grid words --jobs 3 --differ 100 --piece-time 20ms --time 1m")
    })

    small = samples.puzzle_of("..#...", "אב בא גא אאא בבב")
    found = printed_fills(result.stdout)
    expect not result.stdout.contains("impossible") and result.exit_code != 1
    expect found.all(printed => small.accepts(printed)) and found.size <= 2
    if found.size == 2 { expect model_changes(small, found[0], found[1]) == 2 }
    if result.stdout.contains("No other fill") { expect found.size == 2 }
  })
}

test "by default, it looks for three fills" {
  with_puzzle("..", "אב אג אד אה", () => {
    result = run_command("fill grid words")
    expect result.stdout.lines().filter(line => line.starts_with("F"))
      == ["Fill 1", "Fill 2", "Fill 3", "Found 3 fills."]
  })
}

test "by default, 30 of 100 entries have to differ" {
  words = samples.sequences(5).map(word => hebrew.write(word))
  with_puzzle(".....\n#####\n".repeat(100), words.join(" "), () => {
    changed = each(29, 30)
    Exec.register_once("mine", answer("fill {words[..100].join("")}"))
    Exec.register("mine", answer("fill {words[changed..changed + 100].join("")}"))
    result = run_command("fill grid words --solver mine --jobs 1 --fills 2")
    expect printed_fills(result.stdout).size == if changed == 30 { 2 } else { 1 }
  })
}
