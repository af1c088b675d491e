# Reviews

## 2027-01-08, at d486467

Two bugs, both in the page. I found none in the game's rules or in the spare day.

### Bugs

**1. On a phone held sideways, the kitchen stops the page from scrolling to the panel.**
- Input: a touch screen of 844 by 390, on the morning of day 2. Swipe up to reach the wardrobe and "Begin the day". It's the same at 800 by 360 and 667 by 375, and fine upright or at 932 by 430. This was Chromium's emulated touch, and not a real phone.
- Right answer: an ordinary swipe reaches the panel, or the panel is in view. The page takes touch and has a layout for phones, and from day 2 on, no day can begin without that button.
- What it did: the kitchen is 494 pixels tall, the panel starts at 570 and the button is at 992. Swipes on the kitchen scroll nothing, even in the morning, when there's nothing to steer. Dragging the masthead scrolled 44 pixels. At 100 pixels down, the kitchen fills the screen, and swipes move the page neither way. Only a quick flick on the masthead, or a swipe in the 8-pixel margin, got past it.

**2. New eggs in one tab don't reach another that's on day 1 of the same brood, so the forgotten game can come back.**
- Input: in tab A, choose "Start over" and The Three Pairs, begin the day, and end it at once. In tab B, choose "Start over" and The Three Pairs, and begin the day. In tab A, press "On to morning" if it's still there.
- Right answer: tab A goes to the first morning when B chooses. README.md says "When one tab saves a dawn, the others move to it too", and the offer says that the old game "will be forgotten".
- What it did: A stayed on its evening. Its "On to morning" then replaced B's new game, and B jumped to day 2 with A's six weary chicks. Brood 1 does the same once its first dawn has been saved. At most one day's play is lost.

### For the owner to decide

README.md or an earlier closing note names each of these gaps. I tried them, and each could hurt a player.

- **Should the spare day be offered where it can't help?** With 2, 2, 3, 3, 4 and 5 good nights and every chick at 0% hen, the panel says that none can go out, and still offers to stay in for Pip and Bean. Nobody learns on that day, so it can't change the ending. The ticket's "another day like day 5" could be read as promising a lesson, though SPEC.md rules one out.
- **Should a night go ahead when it can't be saved?** With storage full, I went from day 5 to the spare day and reloaded. The page went from "Their learning is over" back to "The last day of learning", which SPEC.md says never happens. It had warned that it couldn't save.
- **Should "All six are hers. Open the door!" allow for stragglers?** In 2 of 260 scripted endings that opened the door on the advice, just 3 and 4 of the six went out. Both had the teapot left at the back of the room, near the churn, and chicks that were 75% to 100% hen. The day can be tried again.
- **Should a save that can't be read be given up without a word?** One that's cut short opens as day 1 with no notice. So does a save with six good nights in the page from before the spare day, which matters after a rollback. That page also takes the spare day for day 6.
- **Should the last evening of learning say that a weary chick "learns more slowly the next day"?** It does, though none learns again. On day 6, a chick with no mother also still shows "No mother yet" and "Watching for what moves", unless the spare day was taken.

### What else I tried, and found right

- The proved rules, in 24 random games over the four broods, with steps of 1 to 50 ms: no thing in sight matched better than the leader, no loop formed, and no mind changed on day 6. In the 260 endings, no weak chick went out.
- 9,000 random walks round the furniture all arrived. Every caller had left by dusk, with steps of 4, 17 and 50 ms.
- The spare day's offer, morning and evening, and a day 5 played in the old page and opened in the new.
- Double clicks and double taps on "On to morning", and a double click on "Stay in one more day". A drag let go outside the kitchen, dark mode, and going Back to the page after a newer save.
- Another tab's night while "End the day already?" was open. A best result made with storage full, then worse ones, then room to save again.

I didn't try another browser, or listen to the sound.

## 2027-01-08, a second review, at 16fb9db

Three more bugs, in the advice, the canvas and the help. None loses a save or breaks a proved rule. I didn't repeat the review above, and the code hasn't changed since it.

### Bugs

**1. In The Strays, following the advice leaves Dot unable to learn, and the advice then asks for a walk that can't help.**
- Input: make the changes of the test "the strays can be won", but end each day as soon as the panel says "Full, warm and sure of their mother. Time for bed." That leaves Dot at a 95% match with a white, round, hopping teapot. On day 4, make the teapot feathered and the loaf white. Wait 50 seconds for the wool to leave, feed all six, and walk the loaf about. I played days 1 to 3 by script, and day 4 both by script and in Chromium, from the script's dawn.
- Right answer: a chick that "knows its leader by heart" is ready for one more change, as the help says. Failing that, the panel says what's wrong, as it does elsewhere with "Dot has gone after Bean". The ticket for the four broods asks that every piece of advice be true of the brood being played.
- What it did: the wardrobe said that Dot "will trust the teapot like this". But Dot followed Fig, even beside the moving teapot, and a chick never learns from a chick. Once all were fed, the advice was "Walk them about a little longer. They only learn while their leader is moving." It stayed so for the script's last 48 seconds, with Dot at 62% hen throughout, and never mentioned that Bean was cold. Only Dot's card gave a hint. Dot also kept to Fig when it began the day at a 99% match, and went on learning when it began at 100%.

**2. After the browser resets its graphics, the kitchen loses its floor, and everything that moves leaves a smear.**
- Input: begin day 2 in Chromium with an accelerated canvas, and restart its GPU process. A driver's reset does that to a player. I used DevTools' `Browser.crashGpuProcess`, with `--enable-gpu --ignore-gpu-blocklist --use-angle=swiftshader --enable-unsafe-swiftshader --enable-gpu-rasterization`. The canvas got `contextlost` and then `contextrestored`.
- Right answer: the kitchen is drawn as before, since the browser has given the canvas back.
- What it did: the floor, rug, nest, stove and yard were gone. The shade built up to solid purple, and each chick and prop left a trail of copies. The clock ran on, with no rug to be seen. "Try this day again" didn't mend it, though resizing the window did.

**3. On a phone, the help opens scrolled to its end, past the rules that a new player needs first.**
- Input: on a first visit, with an emulated touch screen of 390 by 664, tap "How to play".
- Right answer: it opens at its title, and the first rule.
- What it did: it opened 344 pixels down, in the middle of a sentence. The title, the first two rules and the third's heading were out of view, and with them how to move a prop. It also skips the title and at least the first rule's heading at 390 by 844, 412 by 785 and 360 by 640, and in a desktop window of 1280 by 550. Scrolling up reaches them.

### For the owner to decide

- **Should the wardrobe's colors show in a high-contrast theme?** With forced colors, five of the six are empty circles, and the cards lose their "% hen" bars and tuft colors. The hen's heart and the percentages remain.
- **Should another tab's new eggs change the prop in hand?** When one tab chooses The Strays, another says "Drag the loaf to begin", but still pictures the teapot, and the arrow keys steer that.

### What else I tried, and found right

- Real key presses: the arrows under the help and the offer, P and ? under "End the day already?", P and the numbers after a dialog closes, and Enter twice on day 6's "Begin the day".
- Double clicks and taps on "Start over" at four sizes, none of which chose a brood. Two fingers on two props. Widths from 320 to 1920, with no sideways scrolling.
- Three days and the sound's button with storage blocked altogether. An 8-second stall of the page, which cost the day at most a second. A pause and a change of pixel density while the hen was leaving, and an ending left open for 90 seconds.
- 1,499 scripted endings over the four broods, with weak, weary and half-fond chicks, half of them with the teapot waved about by the door. Each ended, no chick came back in, and no count changed afterward. So recording a straggler is still untried.

I didn't try another browser or a real phone, or listen to the sound.
