// Runs the large ranked searches in jobs/, which compare what they list with the known answers.
// Each is limited to about three times the steps that it needs, so a search that loses its way
// fails on any machine. They're timed too, so they run one after another in this one script.
import ./jobs/check_limits
import ./jobs/groups
import ./jobs/interruptions
import ./jobs/million
import ./jobs/network
import ./jobs/pins
import ./jobs/rows
import ./jobs/slots
import ./jobs/timetable

fn main() {
  timetable.run_all()
  slots.run_all()
  groups.run_all()
  million.run_all()
  pins.run_all()
  network.run_all()
  check_limits.run_all()
  interruptions.run_all()
  rows.a_long_list(50_000, 1997, 10s)
}
