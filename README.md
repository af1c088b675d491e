# Whatever They Saw First

Six eggs are hatching in a farm kitchen, and Pip already believes that a red teapot is its mother. You have five days to raise the brood, and to talk it round to a real hen. On the sixth, the door opens, though you may be able to put that off by a day. There are four broods to choose from, each with a hen of its own.

It's a game on a 2D canvas, written in Stet. Stet's pages are experimental, and this one has only been tried in Chromium.

    stet run --watch      # serves the page, and prints its address
    stet test             # needs Node 22.15 or later, and Chromium
    stet test --scripts   # also restarts Chromium's graphics under the built page
    stet prove

## How to play

- **Lead.** Drag the teapot, the jug, the loaf or the boot. You can also tap the floor, or use the arrow keys and 1 to 4, with Shift to hurry. A prop can outrun the chicks, and a chick in the shade can't see it.
- **Look after them.** Take them to the grain, and to the rug by the stove. A chick that goes to bed hungry or cold walks and learns more slowly the next day. One that's both fed and warm has had a good night, and it needs three to go outdoors.
- **Dress up.** From the second morning on, you may make two changes of color, shape or motion among all your props. Chicks get used to one change by walking behind it, but learn nothing from a leader that's less than a 50% match.
- **Let go.** Bring them to the hen, and keep still or hide. A chick only goes outdoors if its picture of its mother is at least 75% hen.

A cat, a tin mouse, a ball of wool and a goose will each adopt any chick that you mislay. Press a chick's card to see what it sees. P pauses, and ? opens the help.

The whole kitchen fits the window. On a phone that's held sideways, it stays put while the panel and the cards scroll beside it. A finger on the kitchen steers whenever a prop can move, and otherwise scrolls the page.

## The broods

| Brood | Its hen, always feathered | Hatched at first dawn, with a finished picture of | Days 2, 3 and 4 |
|-|-|-|-|
| 1. The Teapot's Own | brown, struts | Pip: teapot | knitting, baking, washing |
| 2. The Odd Couple | red, wobbles | Pip: teapot. Bean: jug | baking, washing, knitting |
| 3. The Three Pairs | blue, struts | Pip, Bean: teapot. Dot, Fig: loaf. Moss, Tuck: jug | washing, knitting, baking |
| 4. The Strays | white, hops | Pip: cat. Bean: tin mouse. Dot: ball of wool | baking, knitting, washing |

- Each of the other eggs hatches at its own time, whatever the brood: Bean 4.5 seconds into the first day, Dot at 9, and so on.
- A day brings its furniture, grain and visitors with it. "The hen" is always this brood's hen.
- A first visit begins brood 1. "Start over" and "Hatch another brood" offer all four, and the game stands still meanwhile. The offer warns if the game hasn't reached its ending. Choosing always hatches new eggs, and cancelling changes nothing.
- A brood's best result is the most chicks that any of its endings has counted, stragglers included. It outlasts reloads and new eggs, and never falls. Recording one restarts no day in any tab.

## The advice

- A chick knows its leader by heart only at a 100% match, in the chores, the advice and the wardrobe.
- The panel sends you after a stray first, then to the grain, for a walk and to the rug. It asks for a walk only if that can teach somebody.
- A chick that follows another, and prefers it to every prop, is neither fetched nor walked. The advice names them both once the grain, the others' walk and the rug are done, on the spare day too.
- From day 5's evening on, the panel promises no more learning. On day 6 and the spare day, the card of a chick that never finished its first picture no longer says that it's watching for a mother.

## Growing strong

- A good night counts when morning comes, so a day that's tried again counts only the last time.
- A chick's card shows its good nights. It looks more grown with each of the first three, and not with the days. That changes neither its speed nor how other chicks see it.
- Each evening names any chick that can no longer reach three, counting that night. The spare night counts as one to come, until it's been taken.
- On day 6, only chicks that are strong enough count as ready. That morning names those that can't go out and why, and the ending says why each chick stayed in.

## The spare day

- On the morning of day 6, if any chick has exactly two good nights, the panel names those chicks and offers "Stay in one more day", whatever they think of the hen. Beginning the day passes it up, and trying the day again brings it back.
- A game has at most one spare day, and no night counts twice.
- It's headed "A spare day", and has day 5's furniture, grain and visitors. The wardrobe opens with two changes, and any made just before choosing are put back. Chicks that woke weary are still weary.
- **Nobody learns on it.** The early learning period ended with the fifth night, and never reopens. So its only chores are food and warmth, and it can't help a chick that isn't fond enough of the hen.
- The day ends in an evening, with the door shut, and its night counts like any other. Then day 6 comes, with no offer.
- The ending's tally of nights is out of six after a spare day, and otherwise out of five. Best results count the same either way.

## Saving, and its limits

- Each dawn is saved in the browser, the spare day's too, in one save that all tabs share. When one tab saves a dawn, the others move to it too.
- New eggs take every other tab to the same first morning, with that brood's first prop in hand, even from day 1 of the same brood. Each game has a number in its save, so a tab that missed the news finds out before it saves a dawn or tries a day again, and never brings the old game back.
- "Try this day again", or a reload, goes back to that day's dawn and no further. That takes back everything since, so it isn't a reopening of learning.
- If the browser's storage is full, the page says that it couldn't save, and the game goes on. A reload then goes back to the last dawn that was saved, even from day 6, and to the best results that were saved.
- The page gives up a game without asking when another tab saves a dawn, and when the save can't be read. It gives no warning for new eggs after the ending.
- A save from before there were four broods opens as brood 1, with every past night counted as good. A save from before the spare day opens with that day unused, and one from before games had numbers opens as it was. A save with more good nights than nights is refused, and gives a new game. A page from before the four broods can't read a newer save. One from before the spare day takes that day for day 6, and refuses a save with six good nights.
- The browser has no lock on its storage, so if two tabs save within a few milliseconds of each other, one dawn or best result can be lost.

## The rules, and what's proved

These five rules are proved for every brood, within the limits under "Where the proofs stop". A *step* is one tick of the game's clock. A *move* is a step, a night, or something that the player does in the game, such as dressing a prop. Going back to dawn isn't a move.

1. **A chick learns only from things in its line of sight.** Only a step changes its picture, and all that the picture gains comes from one moving thing that the chick sees. Once its first picture is finished, that thing is its leader, and at least a 50% match. While it can still learn, following such a thing improves the match, up to 100%.
2. **It follows the visible thing closest to its remembered parent.** It may follow anything in sight but itself and the chicks in the line behind it. Its leader is one of those, and none of them is a closer match. It has no leader only if there are none, or its first picture isn't finished. This holds at dawn, after a change of outfit and after each step, though the chicks see through a newly opened door one step late. When a chick heads for something, that's its leader, or a chick in sight that has the same leader.
3. **Its early learning period never reopens.** Each chick has five days of learning left on day 1, one fewer each day, and none on day 6 or the spare day. A save that says otherwise is refused. No move adds a day of learning or changes a mind whose learning is over, and nor does going back to the same day's dawn.
4. **Each chick follows at most one leader, and following never forms a loop.** Going from leader to leader never comes back to the same chick.
5. **Success is following the hen outdoors.** A chick goes out only while the door is open, in a line behind the hen, with a picture that's at least 75% hen and at least three good nights. The door opens only on day 6, and never on the spare day. The ending counts each chick that's outdoors, and no other.

These are proved too:

- **Sight.** A hatched chick sees something exactly when the straight line to it is at most 300 units long, misses all the furniture, and meets the wall only in the open doorway. Rounding may decide a line that only grazes one of those limits.
- **Who stands where.** The chicks choose among all the things and hatched chicks on the floor, where they stand and as they're dressed, and nothing else. The hen always looks as this brood's hen does.
- **The match.** Color, shape and motion count equally, and the percentage is rounded down. For a picture of just one look, each way in which a thing differs costs a third.
- **The night.** The brood stays the same, and every prop keeps its outfit. A chick that went to bed hungry or cold wakes weary. Each of the others wakes rested, with one more good night. No other move changes that count, no move counts more than one night, and no chick has more good nights than there have been nights.
- **The spare day.** It can be taken exactly when it's the morning of day 6, the game hasn't had one, and some chick has exactly two good nights. It starts with the outfits, minds, weary chicks and good nights of day 6's dawn, and its night leads to day 6. No move makes it available again.
- **The advice,** on days 1 to 5 and the spare day. It picks a walk only if some chick that's still learning is in a line behind a prop or the hen, finds that a match of at least 50% and under 100%, and likes it at least as much as its own leader. It picks the grain only if a chick is hungry, and the rug only if one is cold. It finds nothing more to say than "Time for bed" only if every chick that has a mother is fed, warm and, while it can still learn, at a 100% match with its leader. The order of the picks, whom they name, their words, the advice about hatchlings, and that a walk then does teach are only tested.
- **New eggs.** Their game has a different number from the one that it replaces, and no move changes a game's number. That the tabs act on this is only tested.
- **Best results.** Recording an ending keeps the greater of that ending and its brood's best, and leaves the other broods' alone.

### Where the proofs stop

- **They're about the game, and not the page or its save.** It's only tested that the page offers the spare day, saves each dawn, and picks the right dawn after a reload or another tab's save. So is recording each ending, and that test has no straggler. A reload goes back to the last dawn that was saved, so if saving has failed, it can reopen learning and offer the spare day again.
- The compiler does check that the page starts a game in just four ways: loading the save, trying a day again, hearing of another tab's save and starting over.
- The proof of sight covers places from 0 to 4,000 units each way, and furniture with a radius from 1 to 100. That the game stays within those is only tested.
- The proofs tell things apart by kind, so they rely on no day having two cats, say, or two hens. That's only tested.
- They're about moves that finish. That none crashes is only tested.

These are only tested too:

- that a hatchling does form a first picture, that time does pass in the kitchen as the day goes on, and how much a chick learns in a day
- that a chick does walk to the place that it aims for, even through a crowd, and does go out when it may
- hatching, when a day ends, ties between leaders, what counts as moving, fed or warm, and the limit of two changes
- that each brood can be won with all six, and that the game can be lost, which scripted players show
- each brood's hen, first mothers and order of days, and the spare day's kitchen
- how an old save opens, which chicks an evening gives up on or the spare day's offer names, and the ending's tally of nights
- the controls, saving, the layout, and what the page says and draws. Phones are only emulated. The canvas is checked at a few points, and by its mean color after a reset of the graphics. The sound is checked only for when it plays. Nobody has listened to it.

## A limit in high-contrast themes

With forced colors, five of the wardrobe's six colors are blank circles, and the cards lose their "% hen" bars and tuft colors. The colors' names, the hen's heart and the percentages remain.

## Where the brief was silent

- A hatchling takes a color, then a shape, then a motion from the nearest moving thing, so its first mother can be a mixture. After that it learns only from its leader, while that's moving.
- A chick can follow another chick, but never learns from one.
- A chick follows the best match even if that's a poor one, but doesn't go near a thing that it doubts.
- A tie goes to a thing that's moving, then to the last leader, and then to the nearest. Where two chicks would follow each other, the older one chooses first.
- Chicks see all the way round, for about a third of the kitchen's width. Furniture and the wall block their sight, and props and animals don't.
- A crowd or a prop can slow a chick, or push it aside, but can't stop it.
- A weary chick learns half as fast.
- No chick comes to harm.
- In a hidden tab, the game stands still and makes no sound.
- If the browser resets its graphics, the kitchen is drawn afresh and the day goes on.
- The chicks go on walking during the ending, and a straggler is counted once it's out.
- "Open the door" doesn't wait for stragglers. The advice counts every chick that's behind the hen and able to go out, and one that's far back can still lose sight of her, or turn to a prop, and stay in.

## The code

- site/src/rules has the game, with no vars or views. Start at game.stet. The first four rules are kept in mind.stet, attention.stet and following.stet, and kitchen.stet puts them together. The doorstep is in procession.stet, the spare day's place in the week in dawn.stet, what to advise in errands.stet, the broods in broods.stet, and their best results in results.stet. sight.stet and geometry.stet hold only proofs.
- site/src/art draws on the canvas.
- The rest of site/src is the page, whose state is in session.stet.
- test/graphics_reset.mjs drives Chromium itself, since a page test can't take a 2D canvas away.

The page uses Stet's look, icons, dialog, tooltips and shortcuts. It leaves out tabs for choosing a prop, since they take the arrow keys that steer, and toasts, since they'd cover the brood's cards. The brood is six buttons with pictures and the offer of broods is four, with nothing to sort or filter, so there's no data_table.
