import /src/letter_set { all_letters }
import /src/samples { letters, limit }

// The goal allows one weak entry. The first slot has one, so the second can't be אבא. Square 5 is
// in no slot.
fn with_weak_entry() -> State {
  board = Board {
    squares: List.filled(6, all_letters),
    slots: [[0, 1], [2, 3, 4]],
    words: ["אא", "בב", "אאא", "בבב", "אבא"].map(word => letters(word)),
  }

  var state = State.new(board, Job { scores: [10, 90, 90, 90, 10], goal: [10, 50] })
  state.narrow_all()
  state.assume(limit(0, "א"))
  state
}

test "a letter that only weak words had is blamed on the weak entry, after undoing too" {
  var state = with_weak_entry()
  before = state.mark()
  state.assume(limit(2, "ב"))
  state.undo_to(before)
  state.assume(limit(2, "א"))
  expect state.trail.holds(limit(3, "א"))
  expect state.trail.explain(Region { limits: [limit(3, "א")] }, state.slots).limits
    == [limit(0, "א"), limit(2, "א")]
}

test "a slot that has only weak words left is blamed on the weak entry" {
  var state = with_weak_entry()
  for other in [limit(2, "ב"), limit(3, "א")] {
    state.add_dead_end(Region { limits: [limit(5, "א"), other] })
  }

  state.assume(limit(5, "א")) catch contradiction {
    expect state.trail.explain(contradiction.state, state.slots).limits
      == [limit(0, "א"), limit(5, "א")]
    return
  }

  panic("only אבא fits")
}
