test "a beat reads back as a field shows it, and as the page writes it" (typed: TypedBeat) {
  expect TypedBeat.read("{typed}") == typed and TypedBeat.read(typed.beat.with_commas()) == typed
}

test "other scripts' digits and India's commas are read" {
  expect TypedBeat.read(each("١٠٠٠٠٠", "１００,０００", "1,00,000"))?.beat == 100_000
}

test "a fraction, a misplaced comma or a number that's no beat is refused" {
  expect TypedBeat.read(each("1.000", "1,5", ",500", "500,", "1,9,502", "1924,502")) is none
  expect TypedBeat.read(each("", "0", "-4", "1,000,000,000,000", "99999999999999999999")) is none
}
