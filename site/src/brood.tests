import test_tabs { css, wait }
import ./player { open_game }

with test_tabs

test "Bean's card fills in as it hatches and stares at the cat" {
  tab = open_game()
  expect tab.texts(css(".parent"))[..2] == ["Mother is red, round, and glides", "No mother yet"]
  expect tab.texts(css(".leader"))[..2] == ["Follows the teapot (100% match)", "Still in the egg"]
  tab.click("Begin the day")
  wait(5s)
  expect tab.texts(css(".leader"))[1] == "Watching for what moves"
  wait(2s)
  expect tab.texts(css(".parent"))[1] == "Mother is brown…"
  wait(3s)
  expect tab.texts(css(".parent"))[1] == "Mother is brown, long, and glides"
  expect tab.texts(css(".leader"))[1] == "Follows the cat (100% match)"
  expect tab.attribute(css(".brood li:nth-child(2) .parent path:first-child"), "fill")
    == some("#a9652f")
  expect tab.texts(css(".likeness"))[..2] == ["0% hen", "33% hen"]
}

test "a card tells being fed from being warm" {
  tab = open_game()
  player.click_floor(tab, 370, 545)
  wait(5s)
  expect ["Fed", "Hungry", "Warm", "Cold"].map(need => tab.count(css("[data-tip={need}]")))
    == [1, 1, 0, 2]
}
