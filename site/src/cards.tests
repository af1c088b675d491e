import test_tabs { css, wait }
import ./player { open_game, resume_at }
import ./rules/dawn { Dawn, dawn_of }

with test_tabs

test "Bean's card fills in as it hatches and stares at the cat" {
  tab = open_game()
  expect tab.texts(css(".parent"))[..2] == ["Mother is red, round, and glides", "No mother yet"]
  expect tab.texts(css(".leader"))[..2] == ["Follows the teapot (100% match)", "Still in the egg"]
  tab.click("Begin the day")
  wait(5s)
  expect tab.texts(css(".leader"))[1] == "Watching for what moves"
  wait(2s)
  expect tab.texts(css(".parent"))[1] == "Mother is brown…"
  wait(3s)
  expect tab.texts(css(".parent"))[1] == "Mother is brown, long, and glides"
  expect tab.texts(css(".leader"))[1] == "Follows the cat (100% match)"
  expect tab.attribute(css(".brood li:nth-child(2) .parent path:first-child"), "fill")
    == some("#a9652f")
  expect tab.texts(css(".likeness"))[..2] == ["0% hen", "33% hen"]
}

test "a card tells being fed from being warm" {
  tab = open_game()
  player.click_floor(tab, 370, 545)
  wait(5s)
  expect ["Fed", "Hungry", "Warm", "Cold"].map(need => tab.count(css("[data-tip={need}]")))
    == [1, 1, 0, 2]
}

test "the cards of the three pairs go by their blue hen" {
  tab = resume_at(Dawn.first(:three_pairs))
  expect tab.texts(css(".leader")) == ["teapot", "teapot", "loaf", "loaf", "jug", "jug"].map(
    prop => "Follows the {prop} (100% match)"
  )
  expect tab.texts(css(".likeness")) == [0, 0, 0, 0, 33, 33].map(percent => "{percent}% hen")
}

test "the strays make do with the next best thing" {
  tab = resume_at(Dawn.first(:strays))
  expect tab.texts(css(".leader"))[..4] == [
    "Follows the loaf (66% match)",
    "Follows the jug (66% match)",
    "Follows Bean (66% match)",
    "Still in the egg",
  ]
  expect tab.texts(css(".likeness"))[..3] == ["0% hen", "0% hen", "33% hen"]
  expect tab.is_visible("The Strays") and tab.is_visible("Drag the loaf to begin.")
  expect tab.texts(css("figcaption span"))
    == ["The loaf brown, long, hops", "The hen white, feathered, hops"]
}

test "a card shows the chick's good nights against the three" {
  tab = resume_at(dawn_of(6, good_nights: [0, 1, 2, 3, 4, 5]))
  expect tab.texts(css(".strength")) == [
    "0 of 3 good nights", "1 of 3 good nights", "2 of 3 good nights", "3 of 3 good nights",
    "4 good nights, 3 needed", "5 good nights, 3 needed",
  ]
  expect tab.count(css(".strong")) == 3 and tab.count(css("li:nth-child(n+4) .strong")) == 3
}
