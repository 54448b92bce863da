// The carol's words. Each season has a line with a syllable for each of its days, and the line is
// about whoever won most of that season's notes.
import ./calendar { Season, season_of }
import ./cast { Who }
import ./score { Score }
import ./work

// Hyphens mark the syllables.
fn line_for(score: Score, season: Season) -> Text {
  singers = score.notes.filter(note => season_of(note.tick) == season).map(note => note.who)
  lead = lead_of(singers) else return ""
  has_slipped = not work.slips(score.heard, lead, season).is_empty()
  "{lead.sung} {deed(lead, season, has_slipped)}{if season is :summer | :winter { "." } else { "," }}"
}

fn lead_of(singers: [Who]) -> Who? {
  claim (result is none) == singers.is_empty()
  claim if result is some(lead) {
    singers.has(lead)
      and every who in singers { notes_won(who, singers) <= notes_won(lead, singers) }
  }

  singers.max_by(who => notes_won(who, singers))
}

fn notes_won(who: Who, singers: [Who]) -> Int { singers.count(other => other == who) }

pub fn words_for(score: Score, season: Season) -> Text { line_for(score, season).replace("-", "") }

// A syllable that ends a word keeps the space after it.
pub fn syllables_for(score: Score, season: Season) -> List<Text> {
  syllables(line_for(score, season))
}

fn syllables(line: Str) -> List<Text> {
  var found = List<Text>()
  for syllable in line.replace(" ", " -").split('-') { found.push(syllable) }
  found
}

// A mishap is only sung about if it happened.
table deed(who: Who, season: Season, has_slipped: Bool) -> Str {
  :anselm   | :spring | true => "threw the seed a-way"
  :anselm   | :summer | true => "slopped the can all day"
  :anselm   | :autumn | true => "left a bit to mow"
  :anselm   | :winter | true => "bent a monk of snow"
  :bruno    | :spring | true => "tossed our lunch a-stray"
  :bruno    | :summer | true => "flipped our tea a-way"
  :bruno    | :autumn | true => "had a might-y throw"
  :bruno    | :winter | true => "lined the roof with dough"
  :cuthbert | :spring | true => "woke the bees in May"
  :cuthbert | :summer | true => "led the bees a-stray"
  :cuthbert | :autumn | true => "told the bees hel-lo"
  :cuthbert | :winter | true => "showed the bees the snow"
  :dunstan  | :spring | true => "rang too soon for May"
  :dunstan  | :summer | true => "rang us twice to pray"
  :dunstan  | :autumn | true => "jan-gled to and fro"
  :dunstan  | :winter | true => "rang a-cross the snow"
  :edmund   | :spring | true => "shook the buds of May"
  :edmund   | :summer | true => "made the branch-es sway"
  :edmund   | :autumn | true => "laid the branch-es low"
  :edmund   | :winter | true => "shook the tree of snow"
  :felix    | :spring | true => "blot-ted Let Us Pray"
  :felix    | :summer | true => "made the ink-pot spray"
  :felix    | :autumn | true => "let the ink-well flow"
  :felix    | :winter | true => "blot-ted ev-ery O"
  :godric   | :spring | true => "swept the oth-er way"
  :godric   | :summer | true => "scat-tered all the hay"
  :godric   | :autumn | true => "gave the leaves a throw"
  :godric   | :winter | true => "zig-zagged through the snow"
  :hugo     | :spring | true => "sent a sock a-stray"
  :hugo     | :summer | true => "sent the socks to play"
  :hugo     | :autumn | true => "let the stock-ings go"
  :hugo     | :winter | true => "put our socks on show"
  :goose    | :spring | _    => "honked the spring a-way"
  :goose    | :summer | _    => "had a lot to say"
  :goose    | :autumn | _    => "honked both high and low"
  :goose    | :winter | _    => "honked a-cross the snow"
  _         | :spring | _    => "hic-cuped in-to May"
  _         | :summer | _    => "hic-cuped all the day"
  _         | :autumn | _    => "hic-cuped high and low"
  _         | :winter | _    => "hic-cuped in the snow"
}
