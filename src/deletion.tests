fn summary(count: Size, freed: Int, missing: Int) -> Text {
  Report { removed: List.filled_by(count, at => "{at}"), freed, missing }.summary()
}

test summary {
  0, 0, 0       => "Deleted 0 artifacts and freed 0 bytes."
  1, 1, 0       => "Deleted 1 artifact and freed 1 byte."
  2, 999, 1     => "Deleted 2 artifacts and freed 999 bytes. Already missing: 1."
  2, 1000, 0    => "Deleted 2 artifacts and freed 1.0 kB (1,000 bytes)."
  2, 1 << 56, 0 => "Deleted 2 artifacts and freed 72.1 PB (72,057,594,037,927,936 bytes)."
}

test "the folders that were removed come last, with commas" {
  expect Report { missing: 1000, pruned: 13_422 }.summary()
    == "Deleted 0 artifacts and freed 0 bytes. Already missing: 1,000. Empty folders removed: 13,422."
}

test "what's no longer listed comes between those, with commas" {
  expect Report { missing: 1, dropped: 1000, pruned: 2 }.summary()
    == "Deleted 0 artifacts and freed 0 bytes. Already missing: 1. No longer listed: 1,000. Empty folders removed: 2."
}
