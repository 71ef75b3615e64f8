import test_tabs { becomes_true, css, wait }
import ./helpers/driving { meals_of, open_paused_room, open_room, status_of, text_of }

with test_tabs

test "a card lists the feeds that were chosen, and each leaf comes off the tree" {
  tab = open_paused_room()
  for feed in ["Jade", "Jade", "Honey"] {
    tab.click(feed)
    tab.click("Feed Pip")
  }

  expect meals_of(tab, "pip") == ["Plain", "Jade", "Jade", "Honey"]
  expect tab.count(css(".pip .waiting")) == 4 and tab.count(css(".pip .eaten")) == 0
  expect text_of(tab, ".leaf-count") == "15 leaves"
  expect text_of(tab, ".feeds h2") == "Dip leaves in Honey"
}

test "an egg hatches, eats, molts, waits and goes hungry" {
  set_time_limit(120s)
  tab = open_room()
  expect status_of(tab, "juno") == "An egg, ready when you are"
  tab.click("Hatch Juno II")
  expect status_of(tab, "juno") == "Waiting, 1 leaf from molt 1"
  tab.click("Feed Juno II")
  expect status_of(tab, "juno") == "Eating, 1 leaf from molt 1"
  wait(10s)
  expect status_of(tab, "juno") == "Sleeping through molt 1 of 4"
  wait(4s)
  expect status_of(tab, "juno") == "Waiting, 2 leaves from molt 2"
  wait(25s)
  expect status_of(tab, "juno") == "Hungry. Its next stripe will be short"
  tab.click("Feed Juno II")
  expect tab.count(css(".juno .lean")) == 1 and tab.count(css(".juno .eaten")) == 1
}

test "feeding stops at fifteen leaves, and when the tree is bare" {
  tab = open_paused_room()
  for _ in 0..14 { tab.click("Feed Pip") }
  expect tab.is_disabled("Feed Pip")
  for _ in 0..5 { tab.click("Feed Tansy") }
  expect tab.is_visible("The tree is bare. Its leaves will grow back.")
  expect meals_of(tab, "tansy").size == 9 and text_of(tab, ".leaf-count") == "0 leaves"
}

test "a card counts the silk, and the moth's egg keeps the family's pattern" {
  set_time_limit(120s)
  tab = open_room()

  // Miso's eights average 5 meters across a flat corner: 26 rounds of 40, and then 5 and 5.
  expect becomes_true(20s, () => status_of(tab, "miso") == "Asleep in 1,050 m of silk")
  expect becomes_true(20s, () => text_of(tab, ".miso h2") == "Miso II spins a rosette")
  expect meals_of(tab, "miso").is_empty()
}

test "a round of leaves skips eggs and spinners, and the last leaf goes to the hungriest" {
  tab = open_paused_room()
  tab.click("Give everyone a leaf")
  served = ["miso", "pip", "juno", "tansy", "bao"].map(family => meals_of(tab, family).size)
  expect served == [15, 2, 0, 6, 14]
  for _ in 0..7 {
    tab.click("Feed Pip")
    tab.click("Feed Tansy")
  }

  tab.click("Hatch Juno II")
  tab.click("Give everyone a leaf")
  expect meals_of(tab, "juno").size == 1 and meals_of(tab, "pip").size == 9
  expect tab.is_visible("The tree is bare. Its leaves will grow back.")
}
