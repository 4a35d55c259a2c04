import system { FakeStdout }

test "the timetable has two collisions and three ways out" {
  var stdout = FakeStdout.new()
  with Console = edit stdout { main() }
  expect stdout.out.utf8_lossy().lines() == [
    "These collide: Choir, Chess, Drama",
    "You could cancel: Drama",
    "These collide: Choir, Drama, Judo",
    "You could cancel: Chess, Judo",
    "You could cancel: Choir",
  ]
}
