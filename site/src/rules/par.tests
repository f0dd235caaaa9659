import ./level { Level }

test "every valley can be bridged with a handful of cores, but not with none" {
  set_time_limit(5m)
  for level in Level.all {
    for number in 1..=9999 { expect 1 <= plan(Valley(level, number)).size <= 10 }
  }
}
