// The browser's Back and Forward buttons, which wake a page just as it was left.
import test_tabs { BrowserTab, becomes_true, css, wait }
import ./helpers { date }
import ./tabs { chronicle, open, pause, scene_on_return }

with test_tabs

fn has_hugos_year(tab: BrowserTab) -> Bool {
  date(tab)[0] == "Spring, day 4" and chronicle(tab).has("Brother Hugo volunteers to have it next.")
}

test "Back and Forward show the year as it was played on a later page, and leave it kept" {
  set_time_limit(4m)
  addresses: List<Text> = each(["/?year=5-6720"], ["/?elsewhere", "/"])
  tab = open("/")
  wait(2s)
  for address in addresses { tab.visit(address) }
  if addresses.size == 1 { tab.click("Keep this one") }
  tab.click("Hugo")
  tab.click("Let him have it next")
  tab.click("Hurry")
  expect becomes_true(1m, () => tab.is_visible("Spring, day 4"))

  for _ in addresses { tab.back() }
  wait(2s)
  expect has_hugos_year(tab)
  tab.forward()
  tab.reload()
  expect has_hugos_year(tab)
  tab.close()
  expect has_hugos_year(open("/"))
}
