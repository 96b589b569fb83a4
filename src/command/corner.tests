// The corner that's reported when a grid is impossible.
import exec { Script }
import server/scenarios { CommandResult, start_command }
import ./helpers { answer, fill_with, silence, with_puzzle }

with scenarios

test "an impossible grid's corner is shown, though narrowing alone can't find it" {
  // Both entries that hang from the theme can only be אב, and that would be a repeat.
  with_puzzle("...#...\n.#.###.\nacross 1 1 אגא", "אב בג גב בבב גגג", () => {
    expect fill_with("") == CommandResult {
      exit_code: 1,
      stdout: """
        The grid is impossible: every piece has been ruled out.
        This corner can't be filled, whatever the rest of the grid holds:
        א ג א # . . .
        ? # ? # # # .
        across 1 1 אגא
        down 1 1 (3 listed words of 2 letters)
        down 1 3 (3 listed words of 2 letters)

        """,
    }
  })
}

test "a part that only ran out of time, or whose solver crashed, isn't the corner" {
  // Either slot can be filled on its own, and only together do they need a second word.
  with_puzzle("..#..", "אב", () => {
    Exec.register_once("once", answer("none"))
    Exec.register("once", each(silence(), Script { code: 1 }))
    result = fill_with("--solver once --jobs 1")
    expect result.exit_code == 1 and Exec.calls.size >= 3
    expect result.stdout == """
      The grid is impossible: every piece has been ruled out.
      This corner can't be filled, whatever the rest of the grid holds:
      ? ? # ? ?
      across 1 1 (1 listed word of 2 letters)
      across 1 4 (1 listed word of 2 letters)

      """
  })
}

test "the corner gets as long as the search took or --piece-time, within --time" {
  // Twelve slots need the one word, so there are more parts to try than there's time for.
  with_puzzle("..\n##\n".repeat(12), "אב", () => {
    (options, total) = each(
      ("--piece-time 20s", 35s),
      ("--piece-time 10s", 50s),  // The first job times out, so the search takes 25s.
      ("--piece-time 20s --time 18s", 18s),
    )

    if total == 50s { Exec.register_once("slow", silence()) }
    Exec.register_once("slow", Script { steps: [:read_to_end, :sleep(15s), :stdout("none\n")] })
    Exec.register("slow", silence())
    process = start_command("fill grid words --solver slow --jobs 1 {options}")
    expect process.wait_for_exit(total - 500ms) is none
    expect process.wait_for_exit(1s) == 1
  })
}

test "a solver that's caught out over the corner loses its word on the grid" {
  with_puzzle("..#..", "אב", () => {
    Exec.register_once("wrong", Script { steps: [:read_to_end, :stdout("none\n")] })
    Exec.register("wrong", Script { steps: [:read_to_end, :stdout("fill תתתת\n")] })
    result = fill_with("--solver wrong --jobs 1")
    expect result.exit_code == 3 and result.stdout.starts_with("Found 0 fills. Every solver failed")
  })
}

test "two theme entries that repeat are the corner" {
  with_puzzle("...\n###\n...\nacross 1 1 מים\nacross 3 1 מימ", "שור", () => {
    expect fill_with("") == CommandResult {
      exit_code: 1,
      stdout: """
        The grid is impossible: every piece has been ruled out.
        This corner can't be filled, whatever the rest of the grid holds:
        מ י מ
        # # #
        מ י מ
        across 1 1 מים
        across 3 1 מימ

        """,
    }
  })
}

test "an empty word list makes the grid impossible, and isn't bad input" {
  with_puzzle("...", "", () => {
    expect fill_with("") == CommandResult {
      exit_code: 1,
      stdout: """
        The grid is impossible: every piece has been ruled out.
        This corner can't be filled, whatever the rest of the grid holds:
        ? ? ?
        across 1 1 (0 listed words of 3 letters)

        """,
    }
  })
}
