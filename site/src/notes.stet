// Which notes each thing that happens should sound.
import ./alley { Event }
import ./geometry { Vector }
import ./ledger { Bang }

pub type Voice = thud | chime | buzz

// The pitch is in hertz, and the times are in seconds.
pub data Note { voice: Voice, pitch: F64, volume: F64, length: F64, delay: F64 = 0.0 }

pub const grumble: List<Note> = [
  Note { voice: :buzz, pitch: 150.0, volume: 0.07, length: 0.25, delay: 0.25 },
  Note { voice: :buzz, pitch: 115.0, volume: 0.07, length: 0.45, delay: 0.45 },
]

pub const service_bell: List<Note> = [chime(1568.0), chime(2093.0, delay: 0.12)]

pub fn fanfare(stars: Int) -> List<Note> {
  List.filled_by(stars, i => chime([523.25, 659.25, 783.99][i], delay: F64(i) * 0.2))
}

pub fn for_event(event: Event) -> List<Note> {
  match event {
    :bump(speed) if speed > 30.0 => [thud(140.0, speed / 2500.0, 0.1)]
    :knock(_, knock) if knock.answer == :latch_gave => [thud(900.0, 0.3, 0.08), chime(2600.0)]
    :knock(_, knock) if knock.impact > 3 => [thud(280.0, F64(knock.impact) / 250.0, 0.08)]
    :tug(_) => [Note { voice: :buzz, pitch: 330.0, volume: 0.04, length: 0.3 }]
    :bang(bang) => [thud(95.0, bang.reach / 600.0, 0.4), thud(210.0, bang.reach / 1200.0, 0.15)]
    else => []
  }
}

fn thud(pitch: F64, volume: F64, length: F64) -> Note {
  Note { voice: :thud, pitch, volume, length }
}

fn chime(pitch: F64, delay: F64 = 0.0) -> Note {
  Note { voice: :chime, pitch, volume: 0.12, length: 0.9, delay }
}

test "a bang that carries further is louder, and a ball that brushes a wall is silent" {
  volumes = [60.0, 300.0].map(reach => for_event(:bang(Bang { place: Vector {}, reach }))[0].volume)
  expect volumes == [0.1, 0.5] and for_event(:bump(10.0)).is_empty()
}
