import test_tabs
import ./player { open_game }

with test_tabs

test "the instructions list the keys, and explain Mirror, the map and the replay" {
  tab = open_game()
  tab.click("How to play")
  expect tab.is_visible("Up and left") and tab.is_visible("Drying map on or off")
  expect tab.is_visible("The drying map") and tab.is_visible("The replay")
  expect tab.is_visible("Mirror") and tab.is_visible("Mirror, for Marge and Biscuit")
  tab.click("Got it")
  expect not tab.is_visible("Up and left")
}
