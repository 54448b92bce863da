import ./keepsake

fn first_day(text: Str) -> List<Text> {
  entries_for(keepsake.relive(text) else panic("not a year"), 0).map(entry => entry.words)
}

test "a day of cures is told in order" {
  expect first_day("1-239-20c0-100c3") == [
    "Brother Anselm hiccups at dawn prayers. Nobody mentions it.",
    "Agnes the goose is sent to Brother Anselm.",
    "Brother Anselm accepts a sip of well water, and is cured.",
    "Anselm was the last to have it, so the goose takes it.",
    "Agnes the goose is sent to Brother Dunstan.",
    "Brother Dunstan accepts a sip of well water, to be on the safe side.",
    "The goose hands it on to Hugo, who thanks her.",
    "The day's note goes to Agnes the goose.",
  ]
}
