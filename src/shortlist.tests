fn printed(list: Shortlist) -> Text { list.write(0, list.size(), Sheet(0)).text().utf8_lossy() }

test "shares too large for an Int are in order too" {
  var list = Shortlist()
  for at, least in [u64(1) << 63, 0, u64.max_value() - 1, (u64(1) << 63) - 1] {
    list.add(least, "{at}\n")
  }

  list.keep_best(none)
  expect printed(list) == "1\t2\n2\t0\n3\t3\n4\t1\n"
}

test "trimming and turning seedlings away never change the top" (shares: List<u8>, few: u8) {
  top = Top(1 + few % 4)
  var trimmed = Shortlist(), whole = Shortlist()
  for at, share in shares {
    least = u64(share % 4)
    whole.add(least, "{at}\n")
    if trimmed.admits(least) { trimmed.add(least, "{at}\n") }
    trimmed.trim(top)
  }

  trimmed.keep_best(top)
  whole.keep_best(none)
  expect printed(trimmed).lines() == printed(whole).lines().first_items(top)
}
