// What there is to hear as time passes.
import ./calendar { days_per_season, ticks_per_year }
import ./cast { Who }
import ./performance { Beat, beats }
import ./playback { ticks_per_second }
import ./year { Year }

pub type Timbre = hiccup | honk | voice | hum

// The pitch is in semitones above middle C, and the volume is from 0 to 1.
pub data Tone { timbre: Timbre, pitch: Int, seconds: F64, volume: F64 }

// Under each line of the carol, the others hum an open fifth on C, A, F and then G.
const drones = [-12, -15, -19, -17]

// The tones that begin after `from`, up to and including `to`. Both are in ticks.
pub fn tones_between(year: Year, from: F64, to: F64) -> List<Tone> {
  var tones = List<Tone>()
  for hiccup in year.score.heard {
    if from < F64(hiccup.tick) <= to { tones.push(hic(hiccup.who, F64(hiccup.loudness) / 100.0)) }
  }

  for beat in beats {
    if from < F64(ticks_per_year) + beat.start <= to { tones += tones_of(beat, year) }
  }

  tones
}

// The same for humming, which is the tune alone.
pub fn hummed_between(year: Year, from: F64, to: F64) -> List<Tone> {
  begun = performance.beats_to_hum(year).filter(beat => from < beat.start <= to)
  begun.map(beat => tones_of(beat, year)[0])
}

fn hic(who: Who, volume: F64) -> Tone {
  Tone {
    timbre: if who == :goose { :honk } else { :hiccup },
    pitch: who.voice,
    seconds: 0.16,
    volume,
  }
}

fn tones_of(beat: Beat, year: Year) -> List<Tone> {
  // Each note sounds at its owner's pitch.
  claim if beat.part is :note(day) and year.carol().get(day) is some(note) {
    result.first()?.pitch == note.who.voice
  }

  seconds = beat.length / ticks_per_second
  singer = beat.part.singers(year)[0]
  match beat.part {
    :note(day) => {
      timbre: Timbre = if singer == :goose { :honk } else { :voice }
      note = Tone { timbre, pitch: singer.voice, seconds, volume: 0.9 }
      if day % days_per_season != 0 { return [note] }

      // A line is six times as long as its first note.
      root = drones[day / days_per_season]
      [note] + chord(:hum, [root, root + 7], 6.0 * seconds)
    }
    :amen(0) => chord(:voice, [-7, 5, 9, 12], seconds)
    :amen(_) => chord(:voice, [-12, 4, 7, 12], seconds)
    :last_hiccup => [hic(singer, 1.0)]
  }
}

fn chord(timbre: Timbre, pitches: [Int], seconds: F64) -> List<Tone> {
  pitches.map(pitch => Tone { timbre, pitch, seconds, volume: 0.35 })
}
