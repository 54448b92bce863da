// The order of the feast, in ticks from its start. The carol is sung twice, the second time faster.
import ./calendar { days_per_season, days_per_year }
import ./cast { Who }
import ./year { Year }

// By this time the stave has come down and the choir is in its place.
pub const gathering_length = 52.0

pub type Part = note(day: Int) | amen(syllable: Int) | last_hiccup
pub data Beat { start: F64, length: F64, part: Part }

// The lengths of a line's notes, in eighths.
const lilt = [2.0, 1.0, 2.0, 1.0, 2.0, 1.0, 3.0]

pub const beats: List<Beat> = arrange()

// The 28 days are sung in order, twice through, and then come the amen and a last hiccup.
claim beats.size == 59 and every i in 0..56 { beats[i].part == :note(i % 28) }
claim beats[56].part == :amen(0) and beats[57].part == :amen(1) and beats[58].part == :last_hiccup

fn arrange() -> List<Beat> {
  var arranged = List<Beat>(), start = gathering_length + 10.0
  for eighth in [4.0, 3.0] {
    for day in 0..days_per_year {
      length = eighth * lilt[day % days_per_season]
      arranged.push(Beat { start, length, part: :note(day) })
      start += length
    }
  }

  arranged.push(Beat { start: start + 3.0, length: 14.0, part: :amen(0) })
  arranged.push(Beat { start: start + 17.0, length: 22.0, part: :amen(1) })
  arranged.push(Beat { start: start + 54.0, length: 6.0, part: :last_hiccup })
  arranged
}

// Humming keeps the feast's time, from a breath before the first note.
pub const humming_starts = beats[0].start - 2.0

pub fn beats_to_hum(year: Year) -> List<Beat> {
  // Each note that's in ink is hummed once, in order, and no other is.
  claim result.size == year.carol().size
  claim every day in 0..result.size { result[day].part == :note(day) }

  beats[..year.carol().size]
}

pub fn is_hummed_out(year: Year, time: F64) -> Bool {
  beats_to_hum(year).all(beat => beat.start + beat.length <= time)
}

// The beat that began most recently, which may be over.
pub fn beat_at(time: F64) -> Beat? { beats.last_where(beat => beat.start <= time) }

pub fn Part.singers(self, year: Year) -> List<Who> {
  // Each note is sung by whoever earned it, and nobody who's well has the last hiccup.
  claim if self is :note(day) and year.carol().get(day) is some(note) { result == [note.who] }
  claim if self == :last_hiccup { result.size == 1 and year.outbreak.has(result[0]) }

  match self {
    :note(day) => [year.score.notes[day].who]
    :amen(_) => Who.all
    :last_hiccup => [year.outbreak.cases[0].who]
  }
}
