# Whatever They Saw First

This is a game about imprinting. Six eggs are hatching in a farm kitchen, and each chick takes the first thing that it sees move for its mother. Pip has already chosen a red teapot. You have five days to raise the brood, and to change its mother's disguise little by little, so that on the sixth day the chicks follow a real hen outdoors.

It's a web page that draws on a 2D canvas, written in Stet. To play, you need Stet and Node 22.15 or later. Run this in the project's folder, and open the address that it prints.

    $ stet run
    Open http://127.0.0.1:8080

## A first day

On a first visit, the panel beside the kitchen says "Day 1 of 6" and "Drag the teapot to begin."

1. Drag the teapot round and round the rim of the nest for half a minute, while the eggs hatch. Each chick's card then says "Follows the teapot (100% match)", and the panel says "Lead them to each spill of grain, and wait while they peck."
2. Drag it to each of the three spills, and wait there for about five seconds. The panel says "Lead them onto the rug by the stove to warm up."
3. Drag it onto the rug, and wait again. The panel says "Full, warm and sure of their mother. Time for bed."
4. Press "Tuck them in". The panel says "All six fell asleep full and warm." and "There are 4 more days to teach them what a hen is."
5. Press "On to morning". It's "Day 2 of 6", and each card says "1 of 3 good nights".

## How to play

- **Lead them.** Your props are the teapot, the jug, the loaf and the boot. Drag one, tap the floor, or use the arrow keys and 1 to 4, with Shift to hurry. A prop can outrun the chicks, and a chick in the shade can't see it. A cat, a tin mouse, a ball of wool and a goose will each adopt any chick that you mislay, but none comes to harm.
- **Look after them.** Take them to the grain and the rug each day, so that they grow strong.
- **Dress up.** From the second morning on, you may make two changes of color, shape or motion among all your props. Make a prop one step more like the hen, and walk it about until the chicks are used to it.
- **Let go.** On day 6, bring them to the hen, keep still or hide, and open the door.

Press a chick's card to see what it sees. P pauses, and ? opens the help.

## What's proved and what's only tested

    stet prove            # proves the claims
    stet test --scripts   # runs the tests, which need Chromium

It's proved, for every brood, that a chick learns only from what it sees, follows the best match in sight, never starts learning again, is never in a loop of followers, and goes out only if it's strong and loves the hen. Each proved rule is given exactly below, and marked **Proved**.

The rules without that mark are only tested. So are what counts as moving, fed or warm, when a day ends, how much a chick learns in a day, the controls, the saving, the layout, and what the page says and draws. Scripted players show that each brood can be won with all six chicks, and that the game can be lost. The canvas is checked at a few points, and by its mean color after a reset of the graphics. The sound is checked for when it plays and for the chime's notes, and nobody has listened to it.

The proofs have these limits.

- They're about the game, and not the page or its save. The compiler does check that the page starts a game in just four ways: loading the save, trying a day again, hearing of another tab's save and starting over. That it picks the right dawn, offers the spare day and records each ending is only tested, and that last test has no straggler.
- They're about moves that finish. A *move* is a night, one *step* of the game's clock, or something that the player does, such as dressing a prop. Going back to dawn isn't a move. It's only tested that no move crashes and that time does pass, so that chicks do form a first picture, walk where they aim and go out when they may.
- They tell things apart by kind, so they rely on no day having two cats, say. The proof of sight covers places from 0 to 4,000 units each way, and furniture with a radius from 1 to 100. That the game keeps to these is only tested.

## The rules

### Seeing and learning

- **Proved.** A hatched chick sees something exactly when the straight line to it is at most 300 units long, misses all the furniture, and meets the wall only in the open doorway. Rounding may decide a line that only grazes one of those limits. So a chick sees all round, for about a third of the kitchen's width, and props and animals hide nothing.
- A hatchling takes a color, then a shape, then a motion from the nearest moving thing, so its first picture of its mother can be a mixture.
- **Proved.** Color, shape and motion count equally in a match, and the percentage is rounded down. For a picture of just one look, each way in which a thing differs costs a third.
- **Proved.** Only a step changes a picture, and all that the picture gains comes from one moving thing that the chick sees, which is never another chick. Once the first picture is finished, that thing is the chick's leader, and at least a 50% match. While it can still learn, following such a thing improves the match, up to 100%.
- **Proved.** Each chick has five days of learning left on day 1, one fewer each day, and none on day 6 or the spare day. A save that says otherwise is refused. No move adds a day of learning or changes a mind whose learning is over, and nor does going back to the same day's dawn.

### Following

- **Proved.** A chick chooses among all the things and hatched chicks in its sight, where they stand and as they're dressed, apart from itself and the line behind it. None of those is a closer match than its leader. It has no leader only if there are none, or its first picture isn't finished. This holds at dawn, after a change of outfit and after each step, though the chicks see through a newly opened door one step late.
- A tie goes to a thing that's moving, then to the last leader, and then to the nearest. Where two chicks would follow each other, the older one chooses first.
- **Proved.** Each chick follows at most one leader, and going from leader to leader never comes back to the same chick. When a chick heads for something, that's its leader, or a chick in sight that has the same leader.
- A chick doesn't go near a thing that it doubts, even if that's its leader. A crowd or a prop can slow it or push it aside, but can't stop it.

### Nights

- **Proved.** A night keeps the brood, and every prop's outfit. A chick that went to bed hungry or cold wakes weary, and each of the others wakes rested, with one more good night. No other move changes that count, no move counts more than one night, and no chick has more good nights than there have been nights.
- A weary chick walks more slowly, and learns half as fast.
- A chick's card shows its good nights. It looks more grown with each of the first three, which changes neither its speed nor how other chicks see it.
- Each evening names any chick that can no longer reach three, counting that night, and the spare night too until it's been taken.

### The spare day

- **Proved.** A spare day can be taken exactly when it's the morning of day 6, the game hasn't had one, and some chick has exactly two good nights. It starts with the outfits, minds, weary chicks and good nights of day 6's dawn, and its night leads to day 6. No move makes it available again.
- The panel names those chicks and offers "Stay in one more day", whatever they think of the hen. Beginning day 6 passes that up, and trying the day again brings it back.
- The day is headed "A spare day". It has day 5's furniture, grain and visitors, and the wardrobe opens with two changes, once any made just before choosing are put back. Its only chores are food and warmth, so it can't help a chick that isn't fond enough of the hen.

### Going outdoors

- **Proved.** The door opens only on day 6, and never on the spare day. A chick goes out only while it's open, in a line behind the hen, with a picture that's at least 75% hen and at least three good nights. The ending counts each chick that's outdoors, and no other.
- Day 6's morning names the chicks that can't go out and why, and the ending says why each chick stayed in. Its tally of nights is out of five, or six after a spare day.
- A chick counts as ready once it's behind the hen and able to go out. The door doesn't wait for one that's far back, which can still lose sight of her or turn to a prop. The chicks go on walking during the ending, and such a straggler is counted once it's out.

### The advice

- On a day that ends in a night, the panel sends you first to any hatchling that can still find a mother, then after a stray, to the grain, for a walk and to the rug.
- **Proved.** It picks the grain only if a chick is hungry, and the rug only if one is cold. It picks a walk only if some chick that's still learning is in a line behind a prop or the hen, finds that a match of at least 50% and under 100%, and likes it at least as much as its own leader. It finds nothing more to say than "Time for bed" only if every chick that has a mother is fed, warm and, while it can still learn, at a 100% match with its leader. The words, whom they name, and that a walk then does teach are only tested.
- A chick that follows another, and prefers it to every prop, is neither fetched nor walked. The advice names them both once the grain, the others' walk and the rug are done.
- The page says that a chick knows a look by heart only at a 100% match. From day 5's evening on, the panel promises no more learning, and once that night has passed, no card says that its chick is still watching for a mother.

### The broods

| Brood | Its hen, always feathered | Hatched at first dawn, with a finished picture of | Days 2, 3 and 4 |
|-|-|-|-|
| 1. The Teapot's Own | brown, struts | Pip: teapot | knitting, baking, washing |
| 2. The Odd Couple | red, wobbles | Pip: teapot. Bean: jug | baking, washing, knitting |
| 3. The Three Pairs | blue, struts | Pip, Bean: teapot. Dot, Fig: loaf. Moss, Tuck: jug | washing, knitting, baking |
| 4. The Strays | white, hops | Pip: cat. Bean: tin mouse. Dot: ball of wool | baking, knitting, washing |

- Each of the other eggs hatches at its own time: Bean 4.5 seconds into the first day, Dot at 9, and so on. Each kind of day has its own furniture, grain and visitors.
- **Proved.** The hen that the chicks see, and are judged by, always looks as their own brood's hen does.
- A first visit begins brood 1. "Start over" and "Hatch another brood" offer all four, and the game stands still meanwhile. The offer warns only if the game hasn't reached its ending. Choosing always hatches new eggs, and cancelling changes nothing.
- **Proved.** Recording an ending keeps the greater of its count and that brood's best result, and leaves the other broods' alone.
- A best result includes stragglers, and outlasts reloads and new eggs. Recording one restarts no day in any tab.

### Saving

- Each dawn is saved in the browser. "Try this day again", or a reload, goes back to that dawn and no further. That takes back everything since, so it doesn't reopen learning, and only the last try at a day counts.
- All tabs share one save. When one saves a dawn, the others give up their games without asking and move to it. New eggs take them all to the same first morning, with that brood's first prop in hand.
- **Proved.** New eggs get a different game number from the game that they replace, and no move changes that number.
- A tab that missed another's save finds out before it saves a dawn or tries a day again, so it never brings an old game back.
- A save that can't be read, or is refused, gives a new game without a word. One with more good nights than nights is refused.
- Older saves still open, with the spare day unused if they're from before it. One from before the four broods is brood 1, with every past night counted as good.

### The screen

- The whole kitchen fits the window. On a phone that's held sideways, it stays put while the panel and the cards scroll beside it. A finger on the kitchen steers whenever a prop can move, and otherwise scrolls the page.
- In a hidden tab, the game stands still and makes no sound. If the browser resets its graphics, the kitchen is drawn afresh and the day goes on.

## Known limits

- Stet's pages are experimental. This one has only been tried in Chromium, and phones are only emulated.
- If the browser's storage is full, a toast says that the page couldn't save, and the game goes on. A reload then goes back to the last dawn and the best results that were saved, which can reopen learning and offer the spare day again.
- The browser has no lock on its storage, so if two tabs save within a few milliseconds of each other, one dawn or best result can be lost.
- A page from before the four broods can't read a newer save. One from before the spare day takes that day for day 6, and refuses a save with six good nights.
- In a high-contrast theme with forced colors, five of the wardrobe's six colors are blank circles, and the cards lose their "% hen" bars and tuft colors. The colors' names, the hen's heart and the percentages remain.

## The code

**site/src/rules** has the game, with no vars or views. Start at game.stet, which has the moves.

- mind.stet, attention.stet and following.stet say what a chick learns and whom it follows, and kitchen.stet puts them together. procession.stet walks the chicks, and guards the doorstep.
- dawn.stet is what lasts from day to day, and results.stet keeps the best results. cast.stet, broods.stet and days.stet have the props, the hens and each day's kitchen.
- plights.stet names the states that a chick can be in, and errands.stet chooses the advice from those.
- sight.stet and geometry.stet hold only proofs.

**site/src** has the page, which app.stet puts together from the masthead, the stage, the panel and the cards. Its art/ folder draws on the canvas.

- session.stet holds the game that's being played. clock.stet drives it, keys.stet steers it, and dialogs.stet knows what's open.
- saves.stet saves each dawn and keeps the tabs in step, and bests.stet saves the best results.
- narration.stet words the advice, the cards and the reports.

**The tests** are the .tests files beside the code. The page's tests share their steps in player.tests, and first_day.tests plays the example above. The rules' tests set their scenes with dawn.tests and game.tests, and have two scripted players in farmer.tests and nursemaid.tests. test/graphics_reset.mjs drives Chromium itself, since a page test can't take a 2D canvas away.

The page uses Stet's look, icons, dialog, tooltips and shortcuts. It raises no toasts of its own, since they'd cover the cards, so the only one is Stet's notice of a failed save. It leaves out tabs for choosing a prop, since they take the arrow keys that steer, and data_table, since six cards and four broods have nothing to sort or filter.
