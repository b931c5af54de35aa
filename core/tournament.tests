type TaskCount = Int where 1 <= it <= 11
type Time = Int where 0 <= it <= 3  // With so few, ties are common.

test "it agrees with searching a list" (count: TaskCount, changes: List<(u8, Time?)>) {
  var tournament = Tournament.new(count), times = List.filled(count, no_time)
  expect tournament.earliest().time == no_time
  for (pick, time) in changes {
    task = Int(pick) % count
    times[task] = time else no_time
    tournament.set(task, times[task])

    earliest = tournament.earliest()
    expect earliest.time == times.min()
    if earliest.time != no_time { expect earliest.task == times.find(earliest.time) }
  }
}
