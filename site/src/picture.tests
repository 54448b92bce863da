// These read the canvas back, at points that were worked out by hand.
import test_tabs { css, wait }
import ./art/stave
import ./helpers {
  blue, green, habits, lime, open_paused, orange, point_at_picture, red, shows, white, year_of,
  yellow,
}
import ./rules/calendar { Season }
import ./rules/cast { Who }
import ./rules/work
import ./rules/year { Year }

with test_tabs

test "the hiccup is seen on Anselm, then in the air, and then on his neighbor too" {
  // Anselm is in the first stall, with Bruno next to him.
  before = open_paused("1-155-0m00-0m11")
  expect shows(before, 524.0, 525.0, green) and shows(before, 600.0, 525.0, red)
  expect shows(before, 534.0, 426.0, lime) and not shows(before, 610.0, 426.0, lime)

  during = open_paused("1-163-0m00-0m11")
  expect shows(during, 572.0, 392.0, lime) and not shows(during, 610.0, 426.0, lime)

  after = open_paused("1-171-0m00-0m11")
  expect shows(after, 610.0, 426.0, lime) and not shows(after, 572.0, 392.0, lime)
}

test "a day's note is inked at nightfall, in its owner's color and at his pitch" {
  // Anselm's C is in the third space. His only neighbor is given a cure, so he's heard alone.
  alone = "0m00-0m11-0c1"
  expect not shows(open_paused("1-200-{alone}"), 896.0, 45.0, green)
  expect shows(open_paused("1-239-{alone}"), 896.0, 45.0, green)

  // If he's cured instead, the day goes to the goose, whose G is above the top line.
  honked = open_paused("1-239-20c0")
  expect shows(honked, 896.0, 19.0, white) and not shows(honked, 896.0, 45.0, green)
}

// The tick of a brother's first hiccup at work in a season of year 1.
fn first_slip(who: Who, season: Season) -> Int {
  var year = Year(1)
  year.run_until(6720)
  work.slips(year.score.heard, who, season)[0]
}

test "the sower's row has a gap where he hiccuped, and nowhere else" {
  slipped_at = first_slip(:anselm, :spring) - 62
  tab = open_paused("1-160")
  for seed in 0..15 {
    sown_at = 2 + 4 * seed
    is_gap = slipped_at <= sown_at < slipped_at + 12
    expect shows(tab, 580.0 - 7.0 * F64(sown_at), 654.0, "#ffe050") == not is_gap
  }
}

test "the picker's hiccup takes a bough off the tree" {
  slip = first_slip(:edmund, :autumn)
  expect shows(open_paused("1-{slip - 1}"), 1282.0, 688.0, red)
  expect not shows(open_paused("1-{slip + 62}"), 1282.0, 688.0, red)
}

test "the fallen boughs are bare wood, and however many there are, Edmund isn't hidden" {
  set_time_limit(120s)
  tab = open_paused(each("77-4900", "4-4915"))
  expect shows(tab, 1338.0, 848.0, "#c98f55") and shows(tab, 1460.0, 832.0, "#c98f55")

  // These are his belt and his hem.
  expect shows(tab, 1255.0, 812.0, white) and shows(tab, 1274.0, 823.0, orange)
}

test "the snow path swerves where the shoveler hiccuped" {
  slip = first_slip(:godric, :winter) - 21 * 240
  peak = F64(slip / 240 * 60 + slip % 240 - 62 + 6)
  tab = open_paused("1-6640")
  expect shows(tab, 790.0 - 1.4 * peak, 668.0 + peak / 4.0 - 54.0, "#a37854")
  expect not shows(tab, 790.0 - 1.4 * peak - 12.0, 668.0 + peak / 4.0, "#a37854")
}

test "the notes go round all four sides of the page" {
  // These are the first days of spring, summer and autumn, and the last of winter.
  tab = open_paused("1-6715")
  expect shows(tab, 896.0, 45.0, green) and shows(tab, 1570.0, 356.0, blue)
  expect shows(tab, 1143.0, 919.0, yellow) and shows(tab, 56.0, 334.0, orange)
}

test "in summer, poppies grow in the gaps that were left in spring" {
  slipped_at = first_slip(:anselm, :spring) - 62
  tab = open_paused("1-1700")
  for plant in 0..15 {
    sown_at = 2 + 4 * plant
    is_gap = slipped_at <= sown_at < slipped_at + 12
    expect shows(tab, 587.0 - 7.0 * F64(sown_at), 642.0, red) == is_gap
  }
}

test "partway through the year, the days so far have their notes and the rest have none" {
  // This is the third day of autumn, and the points are those of the four sides.
  tab = open_paused("1-3900")
  expect shows(tab, 896.0, 45.0, green) and shows(tab, 1570.0, 356.0, blue)
  expect shows(tab, 1143.0, 919.0, yellow) and not shows(tab, 56.0, 334.0, orange)
}

test "each of a meddled year's 28 notes is on the stave in its owner's color" {
  set_time_limit(120s)
  keepsake = "1-6715-20c0-900m70"
  (tab, notes) = (open_paused(keepsake), year_of(keepsake).score.notes)
  for day in 0..28 {
    (x, y) = stave.seat_of(day, notes[day].who).point
    expect shows(tab, x, y, habits[Int(notes[day].who)])
  }
}

test "today's loudest is penciled in once there's been a hiccup" {
  (tick, is_penciled) = each((11, false), (12, true))
  (tab, canvas) = (open_paused("1-{tick}"), css(".picture canvas"))
  scale = tab.bounding_box(canvas).width / 1600.0
  seen = tab.color_at(canvas, 896.0 * scale, 54.0 * scale)
  expect (50 < seen.a < 160 and seen.g > seen.r + 50) == is_penciled
}

test "a louder hiccup is seen to be louder, with a higher hop and a bigger shout" {
  // Both are Anselm's, in his stall at dawn prayers.
  (tick, loudness) = each((12, 27), (492, 79))
  expect year_of("1-{tick}").score.heard.last()?.loudness == loudness
  (tab, is_loud) = (open_paused("1-{tick + 2}"), loudness > 50)

  // A high hop lifts his hem past the first point, and only a big shout reaches the second.
  expect shows(tab, 676.0, 511.0, green) == not is_loud
  expect shows(tab, 788.0, 362.0, "#c1e0c1") == is_loud
}

test "pointing at Hugo paints a tag with his name under his feet, until the pointer moves off" {
  set_time_limit(120s)
  tab = open_paused("77-100")

  // The letters' strokes are thin, so this gives them more pixels.
  tab.resize(1280, 800, pixel_ratio: 2.0)
  for (x, y, is_tagged) in [(920.0, 650.0, true), (660.0, 620.0, false)] {
    point_at_picture(tab, x, y)
    wait(250ms)

    // These are the tag's two ends and the hole in the O, and then the bar of the H.
    for along in [882.0, 958.0, 945.5] { expect shows(tab, along, 725.0, white) == is_tagged }
    expect shows(tab, 894.5, 724.0, "#33263a") == is_tagged
  }
}

const honey = "#ffb62e"
const apple = "#8fd14f"

test "Agnes brings Cuthbert summer's honey, holds it while she's with him, and then has the apple" {
  set_time_limit(120s)
  (tick, x, cure) = each((3377, 690.0, honey), (3390, 790.0, honey), (3397, 675.0, apple))
  expect shows(open_paused("77-{tick}-3359c1-3359c2-3360c5"), x, 504.0, cure)
}

// test/graphics_reset.mjs has a real reset, which wipes the canvases too.
test "nothing moves on while the picture is lost, and it all goes on once that's back" {
  set_time_limit(120s)
  activity = each("Play", "Hum it so far", "Look back at Spring, day 2")
  tab = open_paused("77-1560")
  tab.resize(320, 700)
  if activity.starts_with("Look") { tab.click("Chronicle") }
  tab.click(activity)
  if activity.starts_with("Look") { tab.click("Play") }
  tab.fire_event(css(".picture canvas"), "contextlost")
  before = tab.screen()
  wait(20s)
  expect tab.screen() == before
  tab.fire_event(css(".picture canvas"), "contextrestored")
  wait(5s)
  expect tab.screen() != before
}
