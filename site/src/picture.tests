// These read the canvas back, at points that were worked out by hand.
import test_tabs
import ./helpers { blue, green, open_paused, orange, pink, purple, red, shows, teal, yellow }

with test_tabs

const lime = "#d4f52c"

test "the hiccup is seen on Anselm, then in the air, and then on his neighbor too" {
  // Anselm is in the first stall, with Bruno next to him.
  before = open_paused("1-155-0m00-0m11")
  expect shows(before, 524.0, 525.0, green) and shows(before, 600.0, 525.0, red)
  expect shows(before, 534.0, 426.0, lime) and not shows(before, 610.0, 426.0, lime)

  during = open_paused("1-163-0m00-0m11")
  expect shows(during, 572.0, 392.0, lime) and not shows(during, 610.0, 426.0, lime)

  after = open_paused("1-171-0m00-0m11")
  expect shows(after, 610.0, 426.0, lime) and not shows(after, 572.0, 392.0, lime)
}

test "a day's note is inked at nightfall, in its owner's color and at his pitch" {
  // Anselm's C is in the third space. His only neighbor is given a cure, so he's heard alone.
  alone = "0m00-0m11-0c1"
  expect not shows(open_paused("1-200-{alone}"), 896.0, 45.0, green)
  expect shows(open_paused("1-239-{alone}"), 896.0, 45.0, green)

  // If he's cured instead, the day goes to the goose, whose G is above the top line.
  honked = open_paused("1-239-20c0")
  expect shows(honked, 896.0, 19.0, "#fffdf6") and not shows(honked, 896.0, 45.0, green)
}
