# Reviews

## 2027-01-08, at 304a704

### Bugs, worst first

**1. The browser's Back button wipes out the year, even a finished carol, without asking.**

- *Input.* On a first visit to `/`, let it play for two seconds. In the same tab open a friend's link, `/?year=5-6720`, and answer "Keep this one". Let Hugo have it next, and hurry to the end of the feast. Press Back once.
- *Right answer.* The finished year, with its 28 notes and its order, is still the tab's year and the kept one. README.md says that living it again is the only way that an inked note changes, and that no button or address replaces the tab's year unasked. Only one tab was open.
- *What it did.* It showed "Spring, day 1", playing, with no notes and no question. Within two seconds both saves had gone from `356134-6720-3v7` to `356134-17`, and a fresh tab called that "the year you left". Forward showed the feast again, but a reload there went back to day 1, and the carol was gone.
- It needs no link: leave the page, come back to it by its address, play on, and go Back twice. If the year was paused when you first left, Back shows that old moment but leaves the saves whole.
- Seen in Chromium 156. A page test shows it too, with `tab.visit` and then `tab.back()`.

**2. Reloading the year that you left sets it playing, and takes away the welcome.**

- *Input.* With `5-1930-20c1` kept, open `/` in a fresh tab. It's paused, and says "This is the year you left." Reload without pressing anything.
- *Right answer.* It's still paused with "Carry on" and "Begin a new one", which README.md offers "until you play on".
- *What it did.* The welcome went, and the year played. Twenty seconds later "Summer, day 2" had its note in ink, and the kept year was `5-2161-20c1`.

**3. After a damaged link, the page calls a friend's year your own.**

- *Input.* With `5-1930-20c1` kept, open `/?year=77-6720` in a fresh tab, and then `/?year=77-6720-20c` in the same tab.
- *Right answer.* It says that the link is damaged, and nothing untrue about the year on the screen.
- *What it did.* It said "That link is smudged, so here is a year of your own." over the friend's feast, year 77. Nothing was lost.

### For the owner to decide

- **A volunteer is still passed over about half the time, and the page doesn't say why.** This is README.md's open question. The ticket has it jump to him "the next time that anyone hiccups", but he waits for a hiccup that's close by. Of 3,656 well brothers who volunteered at a random moment of spring or summer, 48% saw it go to someone else first, 31% waited over a day, and 9 never had it. At `/?year=77-150`, let Edmund have it next: it jumps five times before it comes to him, and he waits until "Spring, day 7". All that time his card says "He has volunteered to have it next." Should it ignore distance, should he walk over, or should the card say that he needs moving?
- **Playing an old tab replaces a finished carol unasked.** Open the kept year in two tabs, and play one to its feast and close it. "Carry on" in the other puts the kept year back to where that tab was. README.md's rule allows this, though beginning again would ask first. Should this ask too?

### Tried, with no fault found

- 30,000 untouched years all had the neighbor's case by the first evening, and the gap, the bough and the kink.
- 5,000 years with random cures, moves and volunteers. In 4,000, each note was its day's loudest, each link and look back gave the same year, and each cure came within a day. The other 1,000 kept the rules for catching, curing, sleeping it off and volunteering at every tick. For 30 of those, the built page's chronicle matched a native build's, word for word.
- A link with 3,000 orders opened in under a second, and was looked back at and lived again. Also the largest seed, empty and damaged links, and orders on the last tick. A link that's cut between two orders plays another carol, as the owner has settled.
- Double clicks on names, on volunteering and on living again. Volunteering by keyboard. Dragging names between a phone's two rows, and as the feast begins. Changing the kept year behind a question. Screens of 320 by 568, 740 by 360 and 1366 by 768.

Nobody listened to the sound, and no browser but Chromium was tried.

## 2027-01-08, a second review, at e8d8e13

The code is as it was for the review above, so its three bugs stand. This one looked at what the browser does to the page, at the sound that comes out, and at the picture in crowded years. All three bugs were seen in the released site, in Chromium 156.

### Bugs, worst first

**1. Closing the tab of a finished carol loses it, if an earlier tab was left playing.**

- *Input.* On a first visit to `/`, let it play for two seconds. Without pausing, open `/` in a second tab of the same window, and press "Carry on". Let Hugo have it next, hurry to the feast and hear it out. Close that tab.
- *Right answer.* A fresh tab opens at that feast, or else the page asks first. The ticket that added keeping (b1e6227) says "A year should outlast its tab", and nothing was pressed in the first tab.
- *What it did.* The browser showed the first tab, which played on. Within a second the kept year had gone from `861069-6720-3v7` to `861069-17`, an earlier moment of the same year. A fresh tab called "Spring, day 1" the year you left.
- Passing through the first tab for a fifth of a second is enough. That took the kept year from `633165-782-3v7` to `633165-10`, and coming back to the paused second tab didn't restore it.
- README.md's "last watched" can be read as allowing this, like the old tab in the review above. It's listed as a bug since here nobody chose to play the old one, and there's no moment at which to stop it.

**2. If the browser resets its graphics, the abbey vanishes until a reload, and the year plays on unseen.**

- *Input.* Open `/?year=77-1560` with an accelerated canvas, play, and make the browser restart its GPU process, as it does after a driver reset. This was done by the DevTools command `Browser.crashGpuProcess`, with the flags `--use-gl=angle --use-angle=swiftshader --ignore-gpu-blocklist --enable-gpu-rasterization --enable-unsafe-swiftshader`. No real GPU was tried.
- *Right answer.* The picture comes back once the browser has restored the canvas, which it did, with `contextrestored`. SPEC.md says that you can see each jump, and that the carol follows the year you actually watched.
- *What it did.* It drew only the sky and a faceless sun, with no abbey, brothers, hiccup or stave, and said nothing. The days went on and their notes were inked. A new season, resizing the window and beginning a new year all left it so, and only a reload mended it. At `/?year=77-800`, paused, the canvas was wholly blank.

**3. Turning the sound off at the feast leaves it sounding for over three seconds.**

- *Input.* At `/?year=77-6720`, press "Sing it aloud". Just after the first note, press "Sound" to turn it off.
- *Right answer.* It goes quiet at once, as anyone who reaches for that button expects.
- *What it did.* The button showed that it was off, but the choir's drone went on. An analyser at the speaker read 0.18 after half a second, 0.11 after two and a half, and silence at 3.8. The whole carol peaks at 0.43.

### Tried, with no fault found

- About 1,900 random clicks, keys, drags and pinches in the built page, on a laptop's screen and a phone's. Nothing panicked, and the heap ended at about 6 MB each time.
- All 28 flags of a year with 67 orders to volunteer. Each showed the chronicle's singer and looked back at its own day, and the clipboard got the whole link.
- Frames of that year with seven or eight brothers hiccuping, the roof full of socks and every bough down.
- Eight cures ordered at once, at 20,000 moments. The longest wait was 191 ticks, of a day's 240. In 3,000 years with one round of cures, the goose kept it for under three days.
- 5,000 years, 2,000 of them with random orders. Each gap that the chronicle reports has seeds missing, and each year's ticks add up to under two minutes in a hurry. One quibble: where Anselm misses with his scythe among the poppies, no wheat is left standing, as at `/?year=17-3960`.
- Moving a name by keyboard and by two clicks, giving that up halfway, and opening a card meanwhile. Escape in a question over the chronicle. Widths from 320 to 1920, the longest news on a phone, and the card and the question in a window of 341 by 192.

The sound was measured and not listened to, and no browser but Chromium was tried.
