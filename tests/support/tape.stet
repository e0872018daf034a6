// Records a tablet's readings and plays them back, so that the driver can be timed by itself.

import /board { Coil, Coils, Microseconds, Reading }
import /simulator { Tablet }

// A Reading in fewer bytes, since 45 minutes have 54 million.
pub data Taped { signal: i16, phase: u16, brush: u8 }

pub data Recorder { tablet: Tablet, tape: List<Taped> = [] }

pub Recorder is Coils {
  fn now(self) -> Microseconds { @tablet.time }

  fn listen(edit self, coil: Coil) -> Reading {
    reading = with Coils = edit @tablet { Coils.listen(coil) }
    @tape.push(Taped { signal: reading.signal, phase: u16(reading.phase), brush: reading.brush })
    reading
  }
}

// Its clock starts at zero and only counts readings, so the recording can have had no pauses.
pub data Replay { tape: List<Taped>, next: Size = 0 }

pub Replay is Coils {
  fn now(self) -> Microseconds { @next * board.reading_time }

  fn listen(edit self, _coil: Coil) -> Reading {
    Taped { signal, phase, brush } = @tape[@next]
    @next += 1
    Reading { signal, phase, brush }
  }
}
