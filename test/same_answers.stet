// Plays the benchmark's whole lesson through the tuned code and the plain code side by side. Every
// sighting has to be the same, and so does every coil that's chosen and every reading of it.
import random
import /bench/lesson
import /board { Coil, Coils, Microseconds, Reading }
import /simulator { Tablet }
import /tests/plain/simulator as plain_simulator
import /tests/plain/tracker as plain_tracker
import /tracker { Tracker }

type Heard = List<(Coil, Reading)>

type Tuned { tablet: Tablet, heard: Heard = [] }

Tuned is Coils {
  fn now(self) -> Microseconds { @tablet.time }

  fn listen(edit self, coil: Coil) -> Reading {
    reading = with Coils = edit @tablet { Coils.listen(coil) }
    @heard.push((coil, reading))
    reading
  }
}

type Untuned { tablet: plain_simulator.Tablet, heard: Heard = [] }

Untuned is Coils {
  fn now(self) -> Microseconds { @tablet.time }

  fn listen(edit self, coil: Coil) -> Reading {
    reading = with Coils = edit @tablet { Coils.listen(coil) }
    @heard.push((coil, reading))
    reading
  }
}

fn main() {
  var tuned = Tuned { tablet: Tablet() }, plain = Untuned { tablet: plain_simulator.Tablet() }
  var tracker = Tracker(), model = plain_tracker.Tracker(), rng = random.new(1), turns: Size = 0
  while tuned.tablet.script_end() < lesson.length.micros() {
    moves = lesson.turn(edit rng, turns)
    turns += 1
    lesson.add_moves(edit tuned.tablet, moves)
    for move in moves {
      if move.pose is some(pose) {
        plain.tablet.move_to(pose, move.duration)
      } else {
        plain.tablet.take_away()
        plain.tablet.hold(move.duration)
      }
    }
  }

  while plain.tablet.is_playing() {
    seen = with Coils = edit tuned { tracker.next() }
    expected = with Coils = edit plain { model.next() }
    if tuned.heard != plain.heard { panic("other readings before {plain.tablet.time}") }
    if seen != expected { panic("another sighting before {plain.tablet.time}") }
    tuned.heard.clear()
    plain.heard.clear()
  }

  Console.print("{tuned.tablet.reading_count} readings and their sightings are the same")
}
