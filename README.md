# Ducklings in the Rice

This is a small farming game for the browser. You raise twelve ducklings and three terraces of rice
together. The ducks eat the weeds and bugs, but as they grow they flatten young plants and discover
the grain. So you try to keep the birds big enough to weed the rice, and the rice big enough to
survive them. Good harvests buy gates and nets, and a farm is complete once it has three gates and
two nets.

## Starting it

The game is written in Stet, whose pages are experimental, and it has been tried only in Chromium.
With Node 22.15 or later, run this in the project's folder, and open http://127.0.0.1:8080.

    stet run --watch

## A first year

Each terrace has its own *brood* of four ducks, which hatch together. Each brood has a *flag*, and
feeds near it. To *call* a brood is to move its flag, and its ducks then walk there.

A year has three parts. You plan when to plant each terrace and hatch its brood, you tend them for a
season of 30 days, and at the harvest you choose next year's parents. Try this on a new farm.

1. Leave the dates as they are. Press "Start the season", and then "Pause".
2. Press "Skip to evening" until it's day 2. The news says "The red brood has hatched!", and the head
   count has 8 birds still in the egg and 4 on the low terrace.
3. Skip on to day 17. The low terrace's card says "The grain comes tomorrow. Move the large ducks."
   Press the basket on that card, and the red brood is carried to the yard.
4. Do the same for the middle terrace on day 20, and for the high one on day 23.
5. Skip on to day 30, and press "To the harvest". Each farm has its own luck, but you'll reap about
   50 to 85 kg.
6. Tick Mochi and Yuzu, who are a hen and a drake, and press "On to year 2".

To reap more, keep each terrace's water in the green band on its slider, and call the ducks to the
weedy corners. "How to play", on the page, has the keys and what each size of duck eats and harms.

## The rules

**A sentence in bold is proved.** The others are only tested. There's more on both in
[What's proved and what's only tested](#whats-proved-and-whats-only-tested).

### Planning and time

You pick a planting day and a hatching day for each terrace. Its timeline marks in red the days when
its brood could harm its rice, and never shows a brood smaller than it turns out to be. The glimpse
shows a day as it might be if you only minded the water. The timelines, the glimpse, the warnings
and "How to play" all follow the year's kind and what's been bought.

A season takes about five minutes, and can be paused or sped up. A day passes in short *turns*.
**"Skip to evening" gives exactly the season that waiting would.**

### The ducks

**An egg hatches on just the day that was planned. No bird is lost or replaced during a season. Each
keeps its name, brood, sex and genes, never shrinks, and never forgets the grain.** No two birds
share a name.

**A duck moves a step at a time, and never over a wall, unless it's carried. No bird moves by itself
from dusk until morning.**

**A duck chooses among foods that fit its size and lie within its reach. The food has to be really
there, on the duck's terrace and near its brood's flag. The reach is its swimming one if it floats,
and otherwise its walking one. Grain counts once the duck has discovered it, unless it's under a net.
By day, a hungry duck that has such a food steps nearer to one or eats it, unless it's busy or
answering a call. It eats nothing else, and by day no food goes unless a large enough duck is at it.**

**From dusk until morning there's a head count, which has every bird exactly once, where it really
is, even if it's in the egg or was carried after dusk. By day, last evening's count stands. Its numbers
in the picture run from 1 to 12, each once.** Each bird has one of them over it.

### The rice and the water

**Every plant starts unharmed, and every plot starts clean. No weed or bug turns up in a plot until
the night after it's planted.** Weeds, bugs, cold and the wrong depth of water slow a plant's growth.

**Rice is damaged only by a duck that's at the plant, and is large enough for its stage. Hatchlings
harm nothing, ducklings harm only seedlings, and no duck harms tall rice. Nothing mends a plant, or
takes back what it has grown.** A duck does the damage by treading on a plant or eating its grain.

Hot days lower the water and rain raises it. **Setting a terrace's water changes only its depth, to
what was asked or to all that a dry year has left.**

### Calling and carrying

You call by clicking the picture, dragging a flag or pressing a corner's button. With the focus on
the picture, the arrow keys point and Enter calls. Any brood can be called anywhere. **A call only
moves a brood's flag and sets its ducks off. No duck comes onto a terrace unless its flag is there,
and a duck in the yard stays there while its flag does.**

The buttons under the picture choose who's called. A season starts with "Own brood" chosen, and the
key O chooses it again. **With it, a call to a terrace is for that terrace's brood alone, even in the
egg, and a call to the yard is for all who've hatched.**

A click on a flag's cloth only chooses its brood, and a mouse that rests there rings and describes no
plot, though the arrow keys still reach the one behind it. A press counts as a click until it has
moved a fiftieth of the picture's width. A dragged flag then moves as far as the pointer does, and
lands on the spot nearest its foot, which a ring shows meanwhile. So it stays on its terrace if it's
dragged along its row and no second finger taps. Dropped far from every spot, it stays where it was.

Called ducks can flatten rice on their way out, so each terrace's card has a basket. **A basket
carries just the broods that have a duck on that terrace. All their ducks and their flags are then at
the yard's pond, and no egg, other bird or other flag has moved. Carrying takes no time, harms no
plant and feeds no duck, and each duck keeps its weight, its tallies and what it knows of the grain.**
A basket is free, and works whenever a call does, paused or not, unless no duck is on its terrace. It
neither heeds nor changes who's chosen for calls. Carried ducks walk back as usual once they're called.

### Warnings

A terrace's card shows the first of these that applies. The first is urgent, and the rest are
cautions. **Grain under a net counts for none of those about ducks.**

1. **"Ducks here are large enough…" shows when a duck on the terrace can harm its rice.**
2. **"Ducks called here are large enough to harm this rice." shows before dusk, when a duck whose flag
   is on the terrace can harm its rice today.**
3. **"The grain comes tomorrow" shows when it does, and a duck on the terrace is already large enough
   to eat it.**
4. **"Tomorrow the ducks may harm this rice." shows before day 30, when a duck that's on the terrace,
   or whose flag is, would be large enough for tomorrow's stage if it ate its fill today.**
5. "The water is too deep" or "too shallow" shows when the rice doesn't like its depth.
6. "Many weeds are too large for the ducks here." shows when growing rice has six or more such weeds.

**In the turn before a duck harms a terrace's rice, that terrace had the first or second warning.**
That relies on all of a terrace's plants being at one stage, which is only tested. **If a duck that
slept on a terrace wakes able to harm its rice, the terrace had a warning about the ducks as the night
ended.** The warning is there by dusk too.

A duck can tread on a plant with the step that brings it onto a terrace. So carrying at the urgent
warning saves every plant only from ducks that were already there. Call the others away at the caution.

### The harvest and breeding

**Every gram that was grown is accounted for as reaped, flattened, eaten or unripe. The harvest is the
sum of the terraces' reaped weights, each to the nearest 100 g.** A fair one is 50 kg, a fine one 75
and a bumper one 95.

**You can go on to the next year just at the harvest, with a hen and a drake ticked and no more than
four ducks in all. The ticked ducks are the ones that are kept, and only going on changes the parents
or the record of harvests.** The others go to the neighbors.

A duck has scores for appetite, gentleness and growth. **Each bird takes after one of the hens and one
of the drakes that were kept. It has the plumage of either, and each score is within one of either's.**

### The granary and the market

**The granary starts empty, and holds exactly the harvests put in, less the food and the spending.
Going on to the next year puts the harvest in, and takes out 40 kg of food and 5 for each duck kept,
or else all there is. Only that and the market change it, and it never holds less than nothing.**

**The market sells a gate for 30 kg and a net for 60. It does so just while you're planning, to a
terrace that hasn't got one, if the rice is there and it wouldn't be a third net. A purchase can be
undone for its full price until the season starts, and from then on the farm has it for good.** What
can't be bought says why. A third net says that only two terraces can have one, even if rice is short.

**No weather changes the water behind a gate.** A gate does nothing else, and with three the forecast
leaves out its centimeters. **No grain under a net is ever eaten, and no duck discovers it while
foraging.** Ducks still come and go there, weed, and flatten seedlings and young rice. Gates and nets
are painted, and hide no bird, number or flag.

The farm book opens from the planner and the harvest. **It has each past year's kind and harvest, the
food and spending of the winter after it, and what was left.**

### Hard years

**Year 1 is ordinary. Each later year is a hopper, a cold or a dry one, and never the same twice
running. Nothing that's done during a year changes its kind or the next one's, which comes as
foretold.** The kinds are about equally likely, and no reload changes one. Each is foretold above the
parents' table, with what helps, and is named throughout its year.

- In a hopper year, hoppers come six times as often.
- In a cold year, each terrace warms a day later, and each night a duck gains 60% of what it usually
  would, rounded down. The planner's "The weeds will outgrow the ducks." starts three days sooner.
- In a dry year, rainy days are fair instead, and the terraces start at 3 cm each. **It never rains,
  and the three depths never add up to more than 10 cm, even behind gates.** A slider shows what's
  left. The notice recommends gates, and draining a terrace that's unplanted or ripe. The glimpse
  shares the water a centimeter at a time, first by what each terrace's rice needs.

### News

A brood's hatching, even on day 1, and its discovery of the grain are news. So is the first season
that starts with a complete farm, which then plays on. The page scrolls to that celebration.

News has a board of its own, above the terraces' cards, or above the picture in a narrow window. It
covers no bird, number, flag or control, and moves none of them. All that comes at once is shown
together for five seconds, unless newer news replaces it or the harvest is shown.

### Saves

The farm is saved in the browser after every change, along with the ducks that are ticked, and a
season comes back paused. Playing in a second tab pauses the first, and a tab that has fallen behind
makes its next move on the newest save. **"Start a new farm" takes effect only after a yes.**

Every save that the game has written still loads. One from before the granary gets an empty one, and
its past and present years are ordinary. **The book counts its past harvests as all food.**

A save is unreadable if any weight or tally in it is outside 0 to 1,000,000, where a past harvest is
counted in tenths of a kilogram. **Playing keeps them all within that range.** No season comes near
the limit, and a tally that was edited up to it stops there. The granary's total isn't saved, so it
has no limit.

An unreadable save gives a new farm, and a notice that floats over the page until it's dismissed. Its
text is set aside in the browser's storage, though the page has no way to bring it back.

### Keys, fingers and high contrast

One press of a button, a shortcut key, or Enter or Space on the picture makes one move at most, however
long it's held. Held arrow keys repeat, on the picture and on sliders.

A swipe that scrolls leaves every slider as it was, wherever it begins. A tap sets one as the finger
lifts, and a sideways drag sets it as it goes.

"Start the season", "To the harvest", "On to year 2" and "Start over" each bring another screen, and
the planner opens at the top of the page. After a click or a tap on one of them, another within a
second and 32 pixels each way does nothing. The keys work at once, and so does a press anywhere else,
which also ends the wait.

Everything that's shown to help you choose can be read with the browser's forced colors on, dark or
light. The timelines, their key, the ribbons and the sliders' bands keep their colors and get an edge.
A score is solid dots among hollow ones, a sheaf that wasn't earned is an empty ring, the chosen
brood's button is highlighted, and a card with an urgent warning has a heavy border.

## Limits

- A second finger's tap can take a dragged flag to another terrace.
- The page fits a window that's 360 pixels wide, but a touch screen has larger type. With one, the
  market's buttons can cross their card's edge at that width, and on a tablet the book cuts "ordinary"
  short.
- In a few sizes of window, such as 1008 by 768, "Skip to evening" moves on day 10.
- On a phone, the warnings can be below the screen, and a tap that just misses a flag is a call.
- Outside a dry year, gates add nothing for a player who sets the water each morning.
- Two tabs that save within a few milliseconds of each other can lose one move.

## What's proved and what's only tested

    stet prove            # proves the claims
    stet test             # runs the tests, of which the page's need Chromium
    stet test --scripts   # also reads the page in high contrast, which needs Python 3

The rules in bold are proved for every plan, every seed of luck and every move, within these bounds.

- Apart from the count's numbers and "Start a new farm", the proofs are about the rules and not the
  page. That each control and the clock do the right thing, that the page shows what the rules give,
  and which farm is played after a reload or in two tabs, are only tested.
- They take some figures and definitions from the code, so a wrong one would still pass. Those are the
  weight at which each size begins, the age of each stage, each size's reach and the depth that it
  floats in, how near its flag a duck feeds, when it's hungry, how much it grows in a night, what food
  is in a plot, the limit on a tally, and what the count calls each place. They're only tested.
- It isn't proved that foraging is the only way for a duck to learn of the grain.
- They don't rule out a crash or a hang, and the two about the page rest on Stet's experimental model
  of one.
- A save's head count, plants, tallies, parents, water, nets and granary are checked as it's read, but
  not how they came to be. So an edited save can pass, even with damage that no duck did.

Besides the rules that aren't in bold and the first year above, the tests cover these.

- Ducks pick the meals that they like best and get to them, called ducks arrive, and large ducks do
  tread on rice and discover the grain.
- Ducks, rice and weeds grow as fast as they should, plants are at the stage that their dates give,
  and breeding improves a flock.
- Care pays. Sweeping the ducks from corner to corner has to gain over 8 kg on each of three seeds. It
  gains about 10 on average, but 8 or less in about one season in eight. Over ten such hopper years,
  the hungriest flock has to reap 5 kg more on average than an ordinary one, and reaps about 7 more.
- A seed keeps its luck, and a real save from before the granary reaps the harvest that it did then.
- The picture's pixels show the flags, the water, the ducks, a weed, the sheaves, the gates, the nets
  and all twelve numbers, which can be read even when the birds huddle.

Touch and high contrast are only emulated. The rest of the picture was checked by eye, and so were the
icons, the portraits and the urgent border in high contrast. Nobody has listened to the sounds.

## The code

In site/src, rules/ is the game, with no vars or views, and each claim stands beside the code that it's
about. art/ paints the game, and views/ has the controls. game.stet holds the farm and runs the clock,
calling.stet follows the pointer, and headlines.stet keeps the news. Read rules/luck.stet before you
change how a seed is used.

The tests build their farms with rules/helpers.tests, and open them with helpers.tests. Stet's page
tests can't turn on forced colors, so test/high_contrast.py drives Chromium itself.

The page uses Stet's look, icons, data_table, dialog, toasts, tooltips and shortcuts. It leaves out
extra/zoomable, since a drag on the picture already moves a flag, and data_table's row selection,
since ticking every row at once could never be a valid choice of parents. Toasts carry only the notice
of a lost farm and not the news, since they float over the page and can't be taken down at the harvest.
The sliders are the browser's own, since widgets/range_slider is for two thumbs.
