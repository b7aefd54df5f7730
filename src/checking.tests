test "a verdict prints as its name, with any suspects" {
  verdicts: List<Verdict> = [
    :unchecked,
    :confirmed,
    :unconfirmed,
    :corrected,
    :disputed([]),
    :disputed([2, 3]),
  ]
  expect verdicts.map(verdict => "{verdict}") == [
    "unchecked",
    "confirmed",
    "unconfirmed",
    "corrected",
    "disputed, with no suspects",
    "disputed, with suspects [2, 3]",
  ]
}
