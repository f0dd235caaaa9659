// The proofs would be empty if the same ice could only ever have the same dates.
test "valleys whose sleds differ in age are scored and hinted alike, until the year is named" {
  var young = Expedition(:novice, 1, 2026), older = expedition.with_older_sled()
  expect older.surveys() == young.surveys()

  // These cores, like the two opening ones, miss the years in which the valleys differ.
  for spot in [Spot { side: :east, top: 0 }, Spot { side: :west, top: 160 }] {
    expect young.drill(spot) and older.drill(spot)
  }

  for core in 1..=3 {
    for column in 0..34 {
      starts = young.bench.with_core_at(core, column)
      expect young.arrange(starts) and older.arrange(starts)
      expect older.bench == young.bench
      expect older.bridge().compare(older.bench, core) == young.bridge().compare(young.bench, core)
      expect compare_loose(older.bench, older.bridge(), 1, core)
        == compare_loose(young.bench, young.bridge(), 1, core)
      for moves_together in [true, false] {
        expect advise(older.bench, older.bridge(), older.surveys(), moves_together)
          == advise(young.bench, young.bridge(), young.surveys(), moves_together)
      }
    }
  }

  young.name_year(1998)
  older.name_year(1998)
  expect Verdict.of(young)?.sled_year == 1998 and Verdict.of(older)?.sled_year == 1997
}
