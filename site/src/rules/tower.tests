// Wheels with these laps, which all strike on `beat`.
pub fn meeting_on(beat: Size, laps: [Int]) -> List<Wheel> {
  laps.map(lap => Wheel.through(beat, lap))
}

test "midnight is the first full strike, and has to come after beat 60" {
  expect Tower.of(meeting_on(61, [3, 5, 7]))?.midnight == 61
  expect Tower.of(meeting_on(61 + 105, [3, 5, 7]))?.midnight == 61
  expect Tower.of(meeting_on(60, [3, 5, 7])) is none
  expect Tower.of(meeting_on(60 + 105, [3, 5, 7])) is none
}

test "there's no tower without wheels, with a repeated lap, or whose wheels never meet" {
  expect Tower.of([]) is none
  expect Tower.of(meeting_on(70, [7, 11, 7])) is none
  expect Tower.of(meeting_on(70, [4, 7, 11]) + meeting_on(71, [6])) is none
}

test "a stretch is the beat that was chosen and the eleven after it" {
  tower = Tower.of(meeting_on(100, [3, 5, 7])) else panic("it's a tower")
  clues = tower.hear(Stretch { start: 94 })
  expect clues.map(clue => clue.strength) == [1, 1, 0, 1, 0, 0, 3, 0, 0, 1, 0, 1]
  expect clues[0].beat == 94 and clues[11].beat == 105
}
