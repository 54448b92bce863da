// Everyone who lives at the abbey.

// A voice is a note of the pentatonic scale, in semitones above middle C, so that the notes make a
// tune in whatever order they come. Every name has two syllables, to fit the carol's meter.
pub table Who | called: Str | sung: Str   | voice: Int | duty: Str {
  anselm      | "Anselm"    | "An-selm"   | 12         | "sows the field"
  bruno       | "Bruno"     | "Bru-no"    | 0          | "tosses the pancakes"
  cuthbert    | "Cuthbert"  | "Cuth-bert" | 14         | "keeps the bees"
  dunstan     | "Dunstan"   | "Dun-stan"  | 2          | "rings the bell"
  edmund      | "Edmund"    | "Ed-mund"   | 9          | "picks the apples"
  felix       | "Felix"     | "Fe-lix"    | 16         | "copies the psalms"
  godric      | "Godric"    | "God-ric"   | 7          | "clears the paths"
  hugo        | "Hugo"      | "Hu-go"     | 4          | "hangs out the wash"
  goose       | "Agnes"     | "Ag-nes"    | 19         | "carries the cures"
}

pub type Brother = Who where it != :goose

pub const brothers: List<Brother> = [
  :anselm, :bruno, :cuthbert, :dunstan, :edmund, :felix, :godric, :hugo,
]

pub fn Who.title(self) -> Text {
  if self == :goose { "{@called} the goose" } else { "Brother {@called}" }
}

// A note's pitch is enough to tell whose it is.
claim every a: Who {
  every b: Who { a == b or a.voice != b.voice }
}
