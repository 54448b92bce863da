// The carol, as the year writes it.
import ./calendar { Tick, day_of }
import ./cast { Who }

pub type Loudness = Int where 1 <= it <= 100

pub data Hiccup { tick: Tick, who: Who, loudness: Loudness }

// `heard` is every hiccup of the year. The last of `notes` can still change until its day is over.
pub type Score { pub readonly heard: List<Hiccup>, pub readonly notes: List<Hiccup> }
  // The notes are in the order of the days, and each is a hiccup that was heard on its day.
  claim every day in 0..@notes.size { day_of(@notes[day].tick) == day and @heard.has(@notes[day]) }
  // No hiccup was louder than its day's note.
  claim every hiccup in @heard {
    day_of(hiccup.tick) < @notes.size and hiccup.loudness <= @notes[day_of(hiccup.tick)].loudness
  }
  // If two are equally loud, the earlier one keeps the note.
  claim every hiccup in @heard {
    note = @notes[day_of(hiccup.tick)]
    if hiccup.loudness == note.loudness { note.tick <= hiccup.tick }
  }

pub fn Score.new() -> Score { Score { heard: [], notes: [] } }

pub fn Score.hear(edit self, hiccup: Hiccup) {
  proved require @notes.size - 1 <= day_of(hiccup.tick) <= @notes.size
  proved require every earlier in @heard { earlier.tick < hiccup.tick }
  claim @heard == old @heard + [hiccup]
  claim @notes.size == day_of(hiccup.tick) + 1
  claim every earlier in 0..day_of(hiccup.tick) { @notes[earlier] == old @notes[earlier] }

  day = day_of(hiccup.tick)
  @heard.push(hiccup)
  if day == @notes.size {
    @notes.push(hiccup)
  } else if hiccup.loudness > @notes[day].loudness {
    @notes[day] = hiccup
  }
}
