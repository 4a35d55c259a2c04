// A timetabler with two rooms. It shows which bookings collide, and which could be canceled.
import conflicts { Search }

const room_count = 2

// From the start of one hour to the start of another.
data Booking { name: Text, from: Int, until: Int }

// The rooms are fullest at some booking's start. Canceling a booking never fills one, so this is
// monotone.
fn fit_the_rooms(bookings: [Booking]) -> Bool {
  bookings.all(new => bookings.count(other => other.from <= new.from < other.until) <= room_count)
}

fn main() {
  var search = Search<Booking>.new([
    Booking { name: "Choir", from: 9, until: 12 },
    Booking { name: "Chess", from: 9, until: 10 },
    Booking { name: "Drama", from: 9, until: 13 },
    Booking { name: "Judo", from: 11, until: 14 },
    Booking { name: "Yoga", from: 14, until: 15 },
  ])

  while search.next(fit_the_rooms) is some(found) {
    names = found.members.map(booking => booking.name).join(", ")
    match found.kind {
      :clash => Console.print("These collide: {names}")
      :repair => Console.print("You could cancel: {names}")
    }
  }
}
