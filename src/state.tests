// An empty bar, for tests that run no server. No other module can build a State.
pub fn last_busy_at(at: Moment) -> State { State { last_busy: at } }

test "a note has up to 80 characters, and a drink takes 1 to 30 minutes" {
  expect Note.of("é".repeat(80)) is not none and Note.of("e".repeat(81)) is none
  expect [0, 1, 30, 31].filter(minutes => Minutes.of(minutes) is not none) == [1, 30]
}
