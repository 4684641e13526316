import test_tabs
import ./making { new_screen, play_made }
import ./reading { open_muted, play }

with test_tabs

// A tab that still has an earlier version of the page reads and writes these too.
test "the latest place and the bests, and a tab's own place, keep their forms in the storage" {
  tab = open_muted()
  play(tab, "..RRRRRR")
  tab.click("Another night")
  expect tab.stored(:local, "progress")
    == `{"last_screen":"Over the Edge","last_night":2,"fewest_moves":{"Over the Edge":8}}`
  expect tab.stored(:session, "place") == `{"screen":"Over the Edge","night":2}`
  new_screen(tab)
  play_made(tab)
  id = tab.stored(:local, "screens")?.split('"').list()[1] else panic("nothing was saved")
  expect tab.stored(:local, "progress")?.ends_with(`8},"last_made":"` + id + `"}`) == true
  expect tab.stored(:session, "place")?.ends_with(`2,"made":"` + id + `"}`) == true
}

test "each part of a saved place is read as what it was, and a missing one takes its default" {
  place = Place { screen: "Pale Ledges", night_number: 2, made_id: "mine" }
  expect json.try_decode<Place>(`{"screen":"Pale Ledges","night":2,"made":"mine"}`) == place
  expect json.try_decode<Progress>(
    `{"last_screen":"Pale Ledges","last_night":2,"last_made":"mine"}`
  ) == Progress { latest_place: place }
  expect json.try_decode<Progress>(`{}`) == Progress {}
}
