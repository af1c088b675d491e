import test_tabs { BrowserTab, css, wait }
import ./narration { mixed_brood }
import ./player {
  choose, click_floor, color_at, end_the_day_early, lead_to_the_hen, open_game, open_the_door,
  play_to_the_ending, resume_at, resume_game,
}
import ./rules/cast { brown_hen, plain }
import ./rules/dawn { Dawn, SpareDay, all_attached_to, dawn_of, sixth_dawn }
import ./rules/looks { Look }
import ./rules/mind { Mind }

with test_tabs

test "the chores count Pip as it's fed and then warmed" {
  tab = open_game()
  click_floor(tab, 370, 545)
  expect tab.texts(css(".chores b")) == ["1 of 6", "0 of 6", "0 of 6"]
  expect tab.is_disabled("Tuck them in")
  wait(5s)
  expect tab.texts(css(".chores b")) == ["1 of 6", "1 of 6", "0 of 6"]
  click_floor(tab, 360, 360)
  wait(1.5s)
  click_floor(tab, 500, 275)
  wait(3.5s)
  expect tab.texts(css(".chores b")) == ["2 of 6", "1 of 6", "1 of 6"]
}

test "ending a day early asks first, and the clock waits for the answer" {
  tab = open_game()
  tab.click("Begin the day")
  wait(25.5s)
  tab.click("Tuck them in")
  wait(5s)
  tab.click("Cancel")
  expect tab.is_visible("95 s to dusk")
  end_the_day_early(tab)
  expect tab.has_text(css(".story"), "went to bed hungry")
  tab.click("On to morning")
  expect tab.texts(css("hgroup > *")) == ["Day 2 of 6", "Knitting day"]
}

test "a brood that loves a hen-shaped teapot goes over to the hen, and out into the yard" {
  tab = resume_game(6, brown_hen)
  lead_to_the_hen(tab)

  // The barrel hides the teapot from the last in line for a while.
  expect tab.texts(css(".chores b")) == ["5 of 6"]
  expect tab.is_visible("Fig has gone after the goose. Fetch it with the teapot.")
  wait(4s)
  expect tab.texts(css(".chores b")) == ["6 of 6"]
  expect tab.is_visible("All six are hers. Open the door!")
  open_the_door(tab)
  expect tab.texts(css(".chores b")) == ["6 of 6", "3 of 5"]
  expect color_at(tab, 320, 250) == "#8a5a35"  // The apple tree has come into view.
  tab.click("Hatch another brood")
  expect tab.is_visible("Choose a brood") and not tab.is_visible(css(".offer .caution"))
  choose(tab, 1)
  expect tab.is_visible("Day 1 of 6")
}

test "chicks that only half know the hen stay in, and learn no more" {
  tab = resume_game(6, Look(:brown, :feathered, :glide))
  lead_to_the_hen(tab)
  expect tab.texts(css(".chores b")) == ["0 of 6"]
  open_the_door(tab)
  expect tab.texts(css(".chores b"))[0] == "0 of 6"
  expect tab.texts(css(".likeness")) == List.filled(6, "66% hen")
}

test "the portrait sets the prop in hand, as it's dressed, beside the hen" {
  tab = resume_game(2, plain(:teapot))
  tab.click("boot")
  tab.click("hop")
  tab.click("Begin the day")
  end_the_day_early(tab)
  expect tab.texts(css("figcaption span"))
    == ["The boot green, tall, hops", "The hen brown, feathered, struts"]
}

test "a double click begins the last day, and doesn't open the door as well" {
  tab = resume_game(6, brown_hen)
  tab.double_click("Begin the day")
  expect tab.is_visible("Open the door")
}

test "the evening names the chicks that can no longer grow strong, while the day can be tried again" {
  tab = resume_at(dawn_of(4, good_nights: [0, 1, 3, 0, 2, 2]))
  tab.click("Begin the day")
  end_the_day_early(tab)
  expect tab.texts(css(".caution"))
    == ["Pip and Fig can no longer reach the 3 good nights that it takes to go outdoors."]
  expect tab.is_visible("Try this day again")
}

test "only the strong count as ready, and the morning and the ending say why the rest stay in" {
  set_time_limit(120s)
  tab = resume_at(mixed_brood())
  expect tab.has_text(css(".story"), "Not all of them can go out. Dot is too weak.")
  lead_to_the_hen(tab)
  wait(4s)
  expect tab.texts(css(".leader"))[2] == "Follows the hen (100% match)"
  expect tab.texts(css(".chores b")) == ["2 of 6"]
  expect tab.is_visible("No other chick can go out with her. Open the door.")
  open_the_door(tab)
  expect tab.texts(css(".chores b"))[0] == "2 of 6"
  expect tab.has_text(css(".story"), "Dot is too weak. Fig and Moss are not fond enough")
}

test "the spare day is headed as one, and nothing on it says that the chicks can learn" {
  tab = resume_at(dawn_of(6, spare_day: :today))
  expect tab.texts(css("hgroup > *")) == ["A spare day", "The hen looks in again"]
  expect tab.is_visible("Their learning is over")
  expect tab.texts(css(".parent"))[1] == "No mother"
  expect tab.texts(css(".leader"))[1] == "Has nobody to follow"
  tab.click("Begin the day")
  expect tab.texts(css(".chores span")) == ["Fed", "Warm"]
  tab.click("Tuck them in")
  expect tab.is_visible("Some of the chicks are still hungry or cold.")
  tab.click("End the day")
  expect tab.texts(css("hgroup p")) == ["A spare day"]
  expect tab.texts(css(".panel .advice"))
    == ["Their learning is over. All six won't go outdoors with the hen."]
}

test "the fifth evening and the sixth day promise no learning" {
  set_time_limit(120s)
  tab = resume_at(dawn_of(4))
  for slowed in ["walks and learns", "walks"] {
    tab.click("Begin the day")
    end_the_day_early(tab)
    expect tab.has_text(css(".story"), "a weary chick {slowed} more slowly the next day.")
    expect tab.texts(css(".parent"))[1] == "No mother yet"
    tab.click("On to morning")
  }

  expect tab.is_visible("Day 6 of 6") and tab.texts(css(".parent"))[1] == "No mother"
  expect tab.texts(css(".leader"))[1] == "Has nobody to follow"
  tab.click("boot")
  expect tab.texts(css(".panel .advice"))
    == ["The boot looks too strange for all of them. They'll hang back."]
}

// The page may say that learning is over, but has no other reason to bring it up.
fn speaks_of_learning(tab: BrowserTab) -> Bool {
  words = tab.screen().replace("learning is over", "").replace("nothing left to teach", "")
  ["learn", "teach", "by heart", "Change one", " yet", "Watching"].any(word => words.contains(word))
}

test "the page speaks of learning just while there's some left, whatever is in hand" {
  set_time_limit(240s)
  (day, spare_day) =
    each((5, SpareDay.unused), (6, SpareDay.unused), (6, SpareDay.today), (6, SpareDay.used))

  // Pip knows the teapot by heart, Bean half knows the jug, and the rest have no mother.
  var minds = Dawn.first(:teapots_own).minds
  minds[1] = Mind.attached_to(plain(:mouse))
  tab = resume_at(dawn_of(day, minds: minds, spare_day: spare_day))
  for step in ["teapot", "jug", "loaf", "boot", "Begin the day", "Tuck them in", "End the day"] {
    if not tab.is_visible(step) { continue }
    tab.click(step)
    expect speaks_of_learning(tab) == (day == 5)
  }
}

test "the fourth day has two days of learning left, and its evening has one more" {
  tab = resume_game(4, plain(:teapot))
  expect tab.is_visible("2 days of learning left")
  expect tab.count(css(".learning i")) == 5 and tab.count(css(".learning .spent")) == 3
  tab.click("Begin the day")
  tab.click("Tuck them in")
  expect tab.is_visible("Some of the chicks are still hungry, cold or unsure of their leader.")
  tab.click("End the day")
  expect tab.texts(css(".panel .advice")) == ["There's one more day to teach them what a hen is."]
}

test "chicks that could go out are left behind if the door opens before they're led to the hen" {
  set_time_limit(120s)
  tab = resume_at(sixth_dawn(good_nights: [3; 6]))
  tab.click("Begin the day")
  wait(500ms)
  expect tab.texts(css(".chores li > *")) == ["Ready to follow the hen", "0 of 6"]
  expect tab.texts(css(".panel .advice"))
    == ["Lead them close to the hen. Then keep still, or slip out of their sight."]

  tab.click("Open the door")
  expect tab.texts(css(".story")) == ["The door swings open. The hen clucks once, and sets off…"]
  expect tab.count(css(".panel button")) == 0
  wait(14s)
  expect tab.texts(css(".chores li:first-child > *")) == ["Outdoors with the hen", "0 of 6"]
  expect tab.texts(css(".story")) == [
    "The hen has the yard to herself. Indoors, six young chickens are settling down to a life among the crockery. All six could have gone, but didn't keep up with the hen.",
  ]
}

test "when all six go out, the ending says what becomes of the teapot" {
  set_time_limit(120s)
  tab = resume_at(sixth_dawn(good_nights: [3; 6]))
  play_to_the_ending(tab)
  expect tab.texts(css(".story")) == [
    "Out they go, all six in a line, as if they'd never had any other mother. The teapot is washed and put back on the dresser. It doesn't say anything, but it's very proud.",
  ]
}

test "a chick whose mother looks just like a chick knows the one that it follows by heart" {
  var minds = all_attached_to(plain(:teapot))
  minds[2] = Mind.attached_to(Look(:yellow, :round, :hop))
  tab = resume_at(dawn_of(3, minds: minds))
  tab.click("Begin the day")
  wait(500ms)
  expect tab.texts(css(".leader"))[2] == "Follows Fig (100% match)"
  expect tab.texts(css(".chores li:first-child > *")) == ["Know their leader by heart", "6 of 6"]
  expect tab.texts(css(".panel .advice"))
    == ["Lead them to each spill of grain, and wait while they peck."]
}
