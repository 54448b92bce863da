import ./keepsake

fn lines_of(text: Str, day: Int) -> List<Text> {
  entries_for(keepsake.relive(text) else panic("not a year"), day).map(entry => entry.words)
}

test "a day of cures is told in order" {
  expect lines_of("1-239-20c0-100c3", 0) == [
    "Brother Anselm hiccups at dawn prayers. Nobody mentions it.",
    "Agnes the goose is sent to Brother Anselm.",
    "Brother Anselm accepts a sip of well water, and is cured.",
    "Anselm was the last to have it, so the goose takes it.",
    "Agnes the goose is sent to Brother Dunstan.",
    "Brother Dunstan accepts a sip of well water, to be on the safe side.",
    "The goose hands it on to Hugo, who thanks her.",
    "The day's note goes to Agnes the goose.",
  ]
}

test "cures from two seasons wait in one line, and each brother gets his own" {
  expect lines_of("77-3480-3359c1-3359c2-3360c5", 14).filter(line => line.contains("accepts")) == [
    "Brother Bruno accepts a spoonful of honey, to be on the safe side.",
    "Brother Cuthbert accepts a spoonful of honey, and is cured.",
    "Brother Felix accepts a bite of sour apple, and is cured.",
  ]
}
