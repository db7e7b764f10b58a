// Takes each scan's name, its lost votes and all of its votes. Returns each line's name and share.
fn named(scans: [(Str, Size, Size)]) -> List<Text> {
  voters = scans.map(((name, lost, votes)) => Voter { name, score: Score { votes, lost } })
  expect report(voters) == report(voters.reversed())
  report(voters).map(
    line => line.replace(" disagrees with other scans, and lost", "").replace(" of its votes", "")
  )
}

test "a scan is named only if it lost over 1% of its votes" {
  expect named([("a", 0, 0), ("b", 0, 7), ("c", 1, 100), ("d", 1000, 99_999)]) == ["d 1.0%"]
}

test "a scan's share of lost votes is rounded to one decimal place" {
  expect named([("a", 5, 5), ("b", 2, 3), ("c", 1, 3), ("d", 1, 16)])
    == ["a 100.0%", "b 66.7%", "c 33.3%", "d 6.3%"]
}

test "the worst comes first, by its exact share, and ties go by name" {
  large = 1_000_000_000_000
  expect named([("c", 1, 2), ("a", 90, 1000), ("b", large, 2 * large), ("d", large + 1, 2 * large)])
    == ["d 50.0%", "b 50.0%", "c 50.0%", "a 9.0%"]
}
