// Finds the only repair of 200,000 rows. It takes about a minute, so the gate doesn't run it. Build
// it with `stet build slow/long_list.stet -o tmp/long_list`.
import /test/jobs/rows { a_long_list }

fn main() { a_long_list(200_000, 7998, 2m) }
