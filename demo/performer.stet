// Makes up the recording of a player whose tempos are known, for the demo and the tests.
import random
import /src/score { Score, ticks_per_beat }

pub type Manner = as_written | wrong_notes | silent

// `bar` is a position in the score's bars, and `tempo` is in beats a minute.
pub data Played { bar: Size, tempo: F64, manner: Manner = :as_written }

pub data Room {
  frames_per_second: F64 = 40.0,
  noise: F64 = 0.03,         // the most that it adds to a pitch class, where a loud note has 1
  held_share: F64 = 0.95,    // how much of its length a note is held for
  echo_seconds: F64 = 0.04,  // how long a sound takes to fade by half
  seed: Int = 0,
  decimals: Int = 3,  // of each strength
}

// The times are in seconds.
data Sound { start: F64, end: F64, pitches: u16 }

// Returns the text of a recording that has a second of silence at each end.
pub fn record(score: Score, part: Size, bars: [Played], room: Room) -> Text {
  var rng = random.new(room.seed), text = "time,C,C#,D,Eb,E,F,F#,G,Ab,A,Bb,B\n"
  (sounds, seconds) = perform(score, part, bars, room.held_share)
  frame_count = ((seconds + 1.0) * room.frames_per_second).to_int() else panic("it never ends")

  var rows = List.filled(frame_count, [0.0; 12])
  for sound in sounds {
    (loudness, fifth) = (0.4 + 0.6 * rng.float(), 0.1 + 0.3 * rng.float())
    first = (sound.start * room.frames_per_second).ceil().to_int_clamped(0, frame_count)
    end = (sound.end * room.frames_per_second).ceil().to_int_clamped(first, frame_count)
    for edit row in rows[first..end] {
      for class in 0..12 {
        if (sound.pitches >> class) & 1 == 0 { continue }
        row[class] += loudness
        row[(class + 7) % 12] += loudness * fifth
        row[(class + 4) % 12] += loudness * 0.08
      }
    }
  }

  fade = 0.5.pow(1.0 / (room.echo_seconds * room.frames_per_second))
  var ringing = [0.0; 12]
  for frame, row in rows {
    text.add((F64(frame) / room.frames_per_second).to_fixed(4))
    for class in 0..12 {
      ringing[class] = max(row[class], ringing[class] * fade)
      text.add(",{(ringing[class] + room.noise * rng.float()).to_fixed(room.decimals)}")
    }

    text.add("\n")
  }

  text
}

// Returns the sounds, and the time at which the last bar ends.
fn perform(score: Score, part: Size, bars: [Played], held_share: F64) -> (List<Sound>, F64) {
  var sounds = List<Sound>(), now = 1.0
  for played in bars {
    bar = score.bars[played.bar]
    tick_seconds = 60.0 / played.tempo / F64(ticks_per_beat)
    for note in score.parts[part].notes {
      if note.end <= bar.start or note.start >= bar.end { continue }
      pitches = match played.manner {
        :as_written => note.pitches
        :wrong_notes => (note.pitches <<% 6 | note.pitches >> 6) & 0xfff  // a tritone away
        :silent => 0
      }

      start = now + F64(max(note.start - bar.start, 0)) * tick_seconds
      end = now + F64(min(note.end, bar.end) - bar.start) * tick_seconds
      is_tied = note.end > bar.end
      sounds.push(Sound {
        start,
        end: if is_tied { end } else { start + (end - start) * held_share },
        pitches,
      })
    }

    now += F64(bar.ticks()) * tick_seconds
  }

  (sounds, now)
}
