// "You can see it jump", read back from the canvas for each kind of jump.
import random
import test_tabs { BrowserTab, wait }
import ./helpers { lime, open_paused, shows, year_of }
import ./rules/cast { Who, brothers }
import ./rules/keepsake { write }
import ./rules/outbreak { Jump }
import ./rules/year { Year }

with test_tabs

// The top of someone's head, when they aren't hopping. A goose who stands still faces left, and
// anyone who's upstairs at night is tucked in.
fn head_of(who: Who, year: Year) -> (F64, F64) {
  feet = year.whereabouts.place_of(who)
  if who == :goose { return (F64(feet.x - 17), F64(feet.y - 75)) }
  is_in_bed = feet.y == 352 and 204 <= year.tick % 240 < 220
  (F64(feet.x), F64(feet.y - if is_in_bed { 80 } else { 104 }))
}

fn shows_riding(tab: BrowserTab, year: Year, who: Who) -> Bool {
  (x, y) = head_of(who, year)
  shows(tab, x, y - 10.0, lime)
}

// Seven ticks into a jump it's upside down, midway between the two heads and above them. This
// looks at its belly, which is clear of its trail.
fn shows_midway(tab: BrowserTab, year: Year, giver: Who, taker: Who) -> Bool {
  (from, to) = (head_of(giver, year), head_of(taker, year))
  shows(tab, (from.0 + to.0) / 2.0, (from.1 + to.1) / 2.0 - 44.0, lime)
}

// Whether the hiccup is on the giver, between the two and on the taker.
fn sightings(keepsake: Str, giver: Who, taker: Who) -> (Bool, Bool, Bool) {
  (tab, year) = (open_paused(keepsake), year_of(keepsake))
  seen = (
    shows_riding(tab, year, giver),
    shows_midway(tab, year, giver, taker),
    shows_riding(tab, year, taker),
  )
  tab.close()
  seen
}

test "it's seen to jump between each pair who work side by side" {
  set_time_limit(120s)
  (tick, giver, taker) = each(
    (1760, Who.dunstan, Who.felix),
    (2255, Who.cuthbert, Who.edmund),
    (4165, Who.godric, Who.hugo),
    (6081, Who.edmund, Who.cuthbert),
  )
  expect sightings("1-{tick - 1}", giver, taker) == (true, false, false)
  expect sightings("1-{tick + 7}", giver, taker) == (true, true, false)
  expect sightings("1-{tick + 14}", giver, taker) == (true, false, true)
}

test "it's seen to leave the last brother for the goose, in his stall, at work or in bed" {
  set_time_limit(120s)
  (tick, orders) = each((21, "20c0"), (100, "90c0"), (208, "0m00-0m11-0c1-205c0"))
  expect sightings("1-{tick - 1}-{orders}", :anselm, :goose) == (true, false, false)
  expect sightings("1-{tick + 7}-{orders}", :anselm, :goose) == (false, true, false)
  expect sightings("1-{tick + 14}-{orders}", :anselm, :goose) == (false, false, true)
}

test "it's seen to jump from the goose back to a brother" {
  expect sightings("1-155-20c0", :goose, :hugo) == (true, false, false)
  expect sightings("1-163-20c0", :goose, :hugo) == (true, true, false)
  expect sightings("1-170-20c0", :goose, :hugo) == (true, false, true)
}

test "it's seen to jump to a volunteer" {
  set_time_limit(120s)
  expect sightings("77-491-490v7", :anselm, :hugo) == (true, false, false)
  expect sightings("77-499-490v7", :anselm, :hugo) == (true, true, false)
  expect sightings("77-506-490v7", :anselm, :hugo) == (true, false, true)
}

test "a jump to a brother who's cured while it's in the air is still seen, but doesn't settle" {
  // It jumps at tick 156, and Dunstan has his cure at 157.
  expect year_of("77-156-152c3").outbreak.has(:dunstan)
  expect not year_of("77-157-152c3").outbreak.has(:dunstan)
  expect sightings("77-155-152c3", :anselm, :dunstan) == (true, false, false)
  expect sightings("77-163-152c3", :anselm, :dunstan) == (true, true, false)
  expect sightings("77-170-152c3", :anselm, :dunstan) == (true, false, false)
  expect sightings("77-170", :anselm, :dunstan) == (true, false, true)
}

// Bruno is the last to have it, and is on his way down to the end stall when the goose cures him.
test "a jump that's in the air as the feast begins stays in the air" {
  set_time_limit(120s)
  expect year_of("1-6720-6660c4-6707c1").outbreak.jumps.last()?.tick == 6713
  expect sightings("1-6720-6660c4-6707c1", :bruno, :goose) == (false, true, false)
}

test "a jump on the year's very last tick is seen from end to end, while the choir gathers" {
  set_time_limit(120s)
  keepsake = "1-6720-6660c4-6715c1"
  (tab, year) = (open_paused(keepsake), year_of(keepsake))
  expect year.outbreak.jumps.last()?.tick == 6720
  expect shows_riding(tab, year, :bruno) and not shows_riding(tab, year, :goose)

  // There's a frame for each tick, and nobody has gone far by the middle of the jump.
  tab.set_frame_rate(12)
  wait(250ms)
  tab.click("Play")
  wait(540ms)
  expect shows_midway(tab, year, :bruno, :goose)
  expect not shows_riding(tab, year, :bruno) and not shows_riding(tab, year, :goose)

  // By now the goose stands at the end of the line, next to Bruno.
  wait(4s)
  expect shows(tab, 1320.0, 725.0, lime) and not shows(tab, 1208.0, 684.0, lime)
}

// Midway through a short hop it's about a stall's width from the taker at most, on the giver's
// side.
fn shows_short_hop(tab: BrowserTab, year: Year, giver: Who, taker: Who) -> Bool {
  (from, to) = (head_of(giver, year), head_of(taker, year))
  apart = (from.0 - to.0).hypot(from.1 - to.1)
  [75.0, 55.0, 35.0].any(out => {
    part = out / apart
    shows(tab, to.0 + (from.0 - to.0) * part, to.1 + (from.1 - to.1) * part - 44.0, lime)
  })
}

// The goose gives it to Hugo from beside his stall, and is at once sent to the end of the choir.
test "a jump doesn't stretch when its giver is called away" {
  keepsake = "1-163-20c0-156c1"
  (tab, year) = (open_paused(keepsake), year_of(keepsake))
  expect not shows_midway(tab, year, :goose, :hugo)
  expect shows_short_hop(tab, year, :goose, :hugo)
}

// Meddles with one year after another, until a jump is midway and its pair are far apart.
fn parted_in_mid_jump(seed: Int, is_from_goose: Bool) -> (Year, Jump) {
  var rng = random.new(seed), year = Year(seed)
  loop {
    if year.is_over() { year = Year(rng.below(1000)) }
    if rng.chance(0.1) {
      brother = brothers[rng.below(8)]
      year.order(if rng.chance(0.3) { :cure(brother) } else { :move(brother, rng.below(8)) })
    }

    year.step()
    jump = year.outbreak.jumps.last_where(made => made.tick + 7 == year.tick) else continue
    (from, to) = (head_of(jump.giver, year), head_of(jump.taker, year))
    if (jump.giver == :goose) == is_from_goose and (from.0 - to.0).hypot(from.1 - to.1) > 250.0 {
      return (year, jump)
    }
  }
}

test "however far the two have parted, a jump is drawn as the short hop that it was" {
  set_time_limit(4m)
  (year, jump) = parted_in_mid_jump(each(0..4), each(true, false))
  expect shows_short_hop(open_paused(write(year)), year, jump.giver, jump.taker)
}
