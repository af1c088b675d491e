# Whatever They Saw First

Six eggs are hatching in a farm kitchen, and Pip already believes that a red teapot is its mother. You have five days to raise the brood, and to talk it round to a real hen. On the sixth, the door opens, though you may be able to put that off by a day. There are four broods to choose from, each with a hen of its own.

It's a game on a 2D canvas, written in Stet. Stet's pages are experimental, and this one has only been tried in Chromium.

    stet run --watch    # serves the page, and prints its address
    stet test           # needs Node 22.15 or later, and Chromium
    stet prove

## How to play

- **Lead.** Drag the teapot, the jug, the loaf or the boot. You can also tap the floor, or use the arrow keys and 1 to 4, with Shift to hurry. A prop can outrun the chicks, and a chick in the shade can't see it.
- **Look after them.** Take them to the grain, and to the rug by the stove. A chick that goes to bed hungry or cold walks and learns more slowly the next day. One that's both fed and warm has had a good night, and it needs three to go outdoors.
- **Dress up.** From the second morning on, you may make two changes of color, shape or motion among all your props. Chicks get used to one change by walking behind it, but learn nothing from a leader that's less than a 50% match.
- **Let go.** Bring them to the hen, and keep still or hide. A chick only goes outdoors if its picture of its mother is at least 75% hen.

A cat, a tin mouse, a ball of wool and a goose will each adopt any chick that you mislay. Press a chick's card to see what it sees. P pauses, and ? opens the help.

## The broods

| Brood | Its hen, always feathered | Hatched at first dawn, with a finished picture of | Days 2, 3 and 4 |
|-|-|-|-|
| 1. The Teapot's Own | brown, struts | Pip: teapot | knitting, baking, washing |
| 2. The Odd Couple | red, wobbles | Pip: teapot. Bean: jug | baking, washing, knitting |
| 3. The Three Pairs | blue, struts | Pip, Bean: teapot. Dot, Fig: loaf. Moss, Tuck: jug | washing, knitting, baking |
| 4. The Strays | white, hops | Pip: cat. Bean: tin mouse. Dot: ball of wool | baking, knitting, washing |

- Each of the other eggs hatches at its own time, whatever the brood: Bean 4.5 seconds into the first day, Dot at 9, and so on.
- A day brings its furniture, grain and visitors with it. "The hen" is always this brood's hen.
- A first visit begins brood 1. "Start over" and "Hatch another brood" offer all four, and the game stands still meanwhile. The offer warns if the game hasn't reached its ending. Choosing always hatches new eggs, and cancelling changes nothing.
- A brood's best result is the most chicks that any of its endings has counted, stragglers included. It outlasts reloads and new eggs, and never falls. Recording one restarts no day in any tab.

## Growing strong

- A good night counts when morning comes, so a day that's tried again counts only the last time.
- A chick's card shows its good nights. It looks more grown with each of the first three, and not with the days. That changes neither its speed nor how other chicks see it.
- Each evening names any chick that can no longer reach three, counting that night. The spare night counts as one to come, until it's been taken.
- On day 6, only chicks that are strong enough count as ready. That morning names those that can't go out and why, and the ending says why each chick stayed in.

## The spare day

- On the morning of day 6, if any chick has exactly two good nights, the panel names those chicks and offers "Stay in one more day", whatever they think of the hen. Beginning the day passes it up, and trying the day again brings it back.
- A game has at most one spare day, and no night counts twice.
- It's headed "A spare day", and has day 5's furniture, grain and visitors. The wardrobe opens with two changes, and any made just before choosing are put back. Chicks that woke weary are still weary.
- **Nobody learns on it.** The early learning period ended with the fifth night, and never reopens. So its only chores are food and warmth, and it can't help a chick that isn't fond enough of the hen.
- From then on, the card of a chick that never finished its first picture no longer says that it's watching for a mother.
- The day ends in an evening, with the door shut, and its night counts like any other. Then day 6 comes, with no offer.
- The ending's tally of nights is out of six after a spare day, and otherwise out of five. Best results count the same either way.

## Saving, and its limits

- Each dawn is saved in the browser, the spare day's too, in one save that all tabs share. When one tab saves a dawn, the others move to it too.
- "Try this day again", or a reload, goes back to that day's dawn and no further. That takes back everything since, so it isn't a reopening of learning.
- If the browser's storage is full, the page says that it couldn't save, and the game goes on. A reload then goes back to the last dawn that was saved, even from day 6, and to the best results that were saved.
- The page gives up a game without asking when another tab saves a dawn, and when the save can't be read. It gives no warning for new eggs after the ending.
- A save from before there were four broods opens as brood 1, with every past night counted as good. A save from before the spare day opens with that day unused. A save with more good nights than nights is refused, and gives a new game. A page from before the four broods can't read a newer save. One from before the spare day takes that day for day 6, and refuses a save with six good nights.
- The browser has no lock on its storage, so if two tabs save within a few milliseconds of each other, one dawn or best result can be lost.

## The rules, and what's proved

The proofs cover every brood, and it's proved that the hen in the kitchen always looks as that brood's hen does.

1. **A chick learns only from things in its line of sight.** It's proved that whatever a chick's picture gains in a step comes from one moving thing that it sees, and that no other move changes the picture. Once its first picture is finished, that thing is its leader. A look that's under a 50% match then teaches it nothing, and while it can still learn, time behind a better one that's moving does improve the match.
2. **It follows the visible thing closest to its remembered parent.** It's proved that at dawn, after a change of outfit and after each step, its leader is in sight, and nothing else that it could follow is a closer match. It has no leader only if its first picture isn't finished, or there's nothing that it could follow. It can follow anything in sight but itself and the chicks in the line behind it. When the door opens, it looks through at the next step. It's also proved that the place that it aims for is where its leader stands, or a chick in its sight that has the same leader.
3. **Its early learning period never reopens.** It's proved that no move adds a day of learning, or changes a mind whose learning is over, and that going back to dawn doesn't either. In every game, even one from a save, each chick has five days left on day 1, one fewer each day, and none on day 6 or the spare day. A save that says otherwise is refused as it's read, and gives a new game.
4. **Each chick follows at most one leader, and following never forms a loop.** The type has room for one leader, and it's proved that going from leader to leader never comes back to the same chick.
5. **Success is following the hen outdoors.** It's proved that a chick goes outdoors only while the door is open, which is only on day 6 and never on the spare day, in a line behind the hen, with a picture that's at least 75% this brood's hen, and with at least three good nights. For as long as the ending shows, it counts each chick that's outdoors, and no other.

What the first two rest on is proved too:

- **Sight.** A hatched chick sees something just if the straight line to it is at most 300 units long, misses all the furniture, and meets the wall only in the open doorway. Rounding may decide a line that only grazes one of those limits.
- **Who stands where.** The chicks choose among all the things and hatched chicks on the floor, where they stand and as they're dressed, and nothing else.
- **The match.** Color, shape and motion count equally, and the percentage is rounded down. For a picture of just one look, each way in which a thing differs costs a third.

So is the night: the brood stays the same, every prop keeps its outfit, and the chicks that wake weary are just those that went to bed hungry or cold. Each of the others gains one good night. No other move changes that count, and no chick ever has more good nights than there have been nights.

So is the spare day. It can be taken just on the morning of day 6, by a game that hasn't had one, and only if a chick has exactly two good nights. Its morning has the outfits, the minds, the weary chicks and the good nights of day 6's dawn, and its night leads to day 6. No move gives it back, and no move counts more than one night. That the page shows the offer, and that a reload or a second tab can't take it again, is only tested.

It's also proved that recording an ending leaves its brood's best at the greater of the two, and the other broods' as they were. That the page records each ending, and saves it, is only tested, and not with a straggler.

### Where the proofs stop

- The proof of sight covers places from 0 to 4,000 units each way, and furniture with a radius from 1 to 100. That the game stays within those is only tested.
- The proofs know a leader by its kind. That no day has two of a kind is only tested.
- They're about moves that finish. That none panics is only tested.
- They're about the game, and not the page. The compiler checks that only four of the page's functions start a game: those for loading the save, trying a day again, hearing of another tab's save and starting over. When they're called, and which dawn they pick, is only tested.

These are only tested too:

- that a hatchling does form a first picture, and how fast a chick learns in a day
- that a chick does walk to the place that it aims for, even through a crowd, and does go out when it may
- hatching, ties between leaders, what counts as moving, fed or warm, and the limit of two changes
- that each brood can be won with all six, and that the game can be lost, which scripted players show
- each brood's hen, first mothers and order of days, and the spare day's kitchen
- how an old save opens, which chicks an evening gives up on or the spare day's offer names, and the ending's tally of nights
- the controls, saving, and what the page says and draws. The canvas is checked at a few points, and the sound only for when it plays. Nobody has listened to it.

## Where the brief was silent

- A hatchling takes a color, then a shape, then a motion from the nearest moving thing, so its first mother can be a mixture. After that it learns only from its leader, while that's moving.
- A chick can follow another chick, but never learns from one.
- A chick follows the best match even if that's a poor one, but doesn't go near a thing that it doubts.
- A tie goes to a thing that's moving, then to the last leader, and then to the nearest. Where two chicks would follow each other, the older one chooses first.
- Chicks see all the way round, for about a third of the kitchen's width. Furniture and the wall block their sight, and props and animals don't.
- A crowd or a prop can slow a chick, or push it aside, but can't stop it.
- A weary chick learns half as fast.
- No chick comes to harm.
- In a hidden tab, the game stands still and makes no sound.
- The chicks go on walking during the ending, and a straggler is counted once it's out.
- "Open the door" doesn't wait for stragglers. The advice counts every chick that's behind the hen and able to go out, and one that's far back can still lose sight of her, or turn to a prop, and stay in.

## The code

- site/src/rules has the game, with no vars or views. Start at game.stet. The first four rules are kept in mind.stet, attention.stet and following.stet, and kitchen.stet puts them together. The doorstep is in procession.stet, the spare day's place in the week in dawn.stet, the broods in broods.stet, and their best results in results.stet. sight.stet and geometry.stet hold only proofs.
- site/src/art draws on the canvas.
- The rest of site/src is the page, whose state is in session.stet.

The page uses Stet's look, icons, dialog, tooltips and shortcuts. It leaves out tabs for choosing a prop, since they take the arrow keys that steer, and toasts, since they'd cover the brood's cards. The brood is six buttons with pictures and the offer of broods is four, with nothing to sort or filter, so there's no data_table.
