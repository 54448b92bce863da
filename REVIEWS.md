# Reviews

## 2027-01-08, at 304a704

### Bugs, worst first

**1. The browser's Back button wipes out the year, even a finished carol, without asking.**

- *Input.* On a first visit to `/`, let it play for two seconds. In the same tab open a friend's link, `/?year=5-6720`, and answer "Keep this one". Let Hugo have it next, and hurry to the end of the feast. Press Back once.
- *Right answer.* The finished year, with its 28 notes and its order, is still the tab's year and the kept one. README.md says that living it again is the only way that an inked note changes, and that no button or address replaces the tab's year unasked. Only one tab was open.
- *What it did.* It showed "Spring, day 1", playing, with no notes and no question. Within two seconds both saves had gone from `356134-6720-3v7` to `356134-17`, and a fresh tab called that "the year you left". Forward showed the feast again, but a reload there went back to day 1, and the carol was gone.
- It needs no link: leave the page, come back to it by its address, play on, and go Back twice. If the year was paused when you first left, Back shows that old moment but leaves the saves whole.
- Seen in Chromium 156. A page test shows it too, with `tab.visit` and then `tab.back()`.

**2. Reloading the year that you left sets it playing, and takes away the welcome.**

- *Input.* With `5-1930-20c1` kept, open `/` in a fresh tab. It's paused, and says "This is the year you left." Reload without pressing anything.
- *Right answer.* It's still paused with "Carry on" and "Begin a new one", which README.md offers "until you play on".
- *What it did.* The welcome went, and the year played. Twenty seconds later "Summer, day 2" had its note in ink, and the kept year was `5-2161-20c1`.

**3. After a damaged link, the page calls a friend's year your own.**

- *Input.* With `5-1930-20c1` kept, open `/?year=77-6720` in a fresh tab, and then `/?year=77-6720-20c` in the same tab.
- *Right answer.* It says that the link is damaged, and nothing untrue about the year on the screen.
- *What it did.* It said "That link is smudged, so here is a year of your own." over the friend's feast, year 77. Nothing was lost.

### For the owner to decide

- **A volunteer is still passed over about half the time, and the page doesn't say why.** This is README.md's open question. The ticket has it jump to him "the next time that anyone hiccups", but he waits for a hiccup that's close by. Of 3,656 well brothers who volunteered at a random moment of spring or summer, 48% saw it go to someone else first, 31% waited over a day, and 9 never had it. At `/?year=77-150`, let Edmund have it next: it jumps five times before it comes to him, and he waits until "Spring, day 7". All that time his card says "He has volunteered to have it next." Should it ignore distance, should he walk over, or should the card say that he needs moving?
- **Playing an old tab replaces a finished carol unasked.** Open the kept year in two tabs, and play one to its feast and close it. "Carry on" in the other puts the kept year back to where that tab was. README.md's rule allows this, though beginning again would ask first. Should this ask too?

### Tried, with no fault found

- 30,000 untouched years all had the neighbor's case by the first evening, and the gap, the bough and the kink.
- 5,000 years with random cures, moves and volunteers. In 4,000, each note was its day's loudest, each link and look back gave the same year, and each cure came within a day. The other 1,000 kept the rules for catching, curing, sleeping it off and volunteering at every tick. For 30 of those, the built page's chronicle matched a native build's, word for word.
- A link with 3,000 orders opened in under a second, and was looked back at and lived again. Also the largest seed, empty and damaged links, and orders on the last tick. A link that's cut between two orders plays another carol, as the owner has settled.
- Double clicks on names, on volunteering and on living again. Volunteering by keyboard. Dragging names between a phone's two rows, and as the feast begins. Changing the kept year behind a question. Screens of 320 by 568, 740 by 360 and 1366 by 768.

Nobody listened to the sound, and no browser but Chromium was tried.
