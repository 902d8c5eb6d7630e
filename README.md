# Ducklings in the Rice

A small farming game on a 2D canvas. You raise twelve ducklings and three terraces of rice together,
keeping the birds big enough to weed the rice, and the rice big enough to survive them.

It's written in Stet, whose pages are experimental. It has been tried only in Chromium.

    stet run --watch    # serves it at http://127.0.0.1:8080 (needs Node 22.15 or later)
    stet prove          # proves the claims
    stet test           # runs the tests, of which the page's need Chromium
    stet test --scripts # also reads the page in high contrast, which needs Python 3

## The baskets

- **Each terrace's card has a basket, which carries off every brood that has a duck on that terrace,**
  whoever is chosen for calls. The whole brood goes, wherever its other ducks are. No other brood or
  flag moves, and the choice for calls stays. Eggs are never carried, and a basket is disabled while no
  duck is on its terrace.
- **The carried ducks are at the yard's pond at once, and so is their flag.** They stay in the yard
  until they're called, and then walk as usual.
- **Carrying harms no plant and feeds no duck. A carried duck keeps its weight, its tallies and what it
  knows of the grain.**
- It works whenever a call does, paused or not. It's free, takes no time, and is saved like any other
  move.
- After dusk, a carry has the flock counted again, so that the evening's count still has every bird
  where it really is. By day, last evening's count stands.

## Hard years, the granary and the market

- **Year 1 is ordinary. Each later year is a hopper, a cold or a dry one,** by luck, and never the same
  twice running. It's foretold above the parents' table, and named throughout its year. No reload or
  choice of parents changes it.
  - In a hopper year, hoppers come six times as often.
  - In a cold year, each terrace warms a day later, and each night a duck gains 60% of what it usually
    would, rounded down. "The weeds will outgrow the ducks." starts three days sooner.
  - In a dry year, rainy days are fair instead. The terraces start at 3 cm each, and **never have more
    than 10 cm between them.** A slider stops at what's left, which is shown.
- **The granary holds exactly the harvests put in, less the food and the spending, and never less than
  nothing.** It starts empty. Going on to the next year puts the harvest in, and takes out 40 kg of food
  and 5 for each duck kept. If there's less, the food is all there is, and the ducks are still kept.
- **The market is open while planning.** A terrace can have one gate, for 30 kg, and the weather then
  leaves its water alone. It can have one net, for 60 kg, but only two terraces can. What can't be bought
  says why. A purchase can be undone for its full price until the season starts, and never after.
- **No grain under a net is ever eaten,** or discovered, or warned about. Ducks still come and go
  there, weed, and flatten seedlings and young rice. Gates and nets are painted, and hide no bird,
  number or flag.
- **A farm that starts a season with three gates and two nets is celebrated once,** on the news board,
  and plays on. The page scrolls to the board then, since it may be out of sight.
- **The farm book** opens from the planner and the harvest. It has each past year's kind, its harvest,
  that winter's food and spending, and what was left.
- The timelines, the glimpse, the warnings and "How to play" follow the year's kind and what's been
  bought.
- **An older save loads with an empty granary.** Its past harvests all went as food, and its past and
  present years are ordinary.
- **A season starts with "Own brood" chosen.** With it, a call to a terrace is for that terrace's own
  brood, even in the egg, and a call to the yard is for all who've hatched.

## Flags, warnings, news and saves

- **A dragged flag moves as far as the pointer does,** and lands on the spot nearest its foot, which
  the ring shows meanwhile. So one that's dragged along its row by one pointer stays on its terrace. If
  its foot is dropped far from every spot, it stays where it was. A click on its cloth only chooses its brood, and
  a mouse that rests there rings and describes no plot. A press counts as a click until it has moved
  a fiftieth of the picture's width. The arrow keys still reach a plot that's behind a cloth.
- **A terrace says "Ducks called here are large enough to harm this rice."** just when it's before dusk,
  and some duck whose flag is on it is large enough today to harm its rice today, unless that's grain
  under a net. It's a caution. The urgent warnings come before it, and every other caution after it.
- **A duck can tread on a plant with the step that brings it onto a terrace.** So carrying at the urgent
  warning saves every plant only from ducks that were already there. Call the others away at the
  caution.
- **A terrace says "Tomorrow the ducks may harm this rice."** just when some duck that's on it, or
  whose flag is on it, would be large enough tomorrow for tomorrow's stage if it ate its fill today,
  unless that stage is grain under a net.
  The urgent warnings, the caution about called ducks and "The grain comes tomorrow" come first, and
  the cautions about water and weeds come after. Day 30 has no tomorrow. So if a duck that's on a
  terrace at dusk harms its rice the next day, that terrace was warning of the ducks that evening.
- **News covers no bird, number, flag or control, and moves none of them.** It has a board of its own,
  above the terraces' cards, or above the picture in a narrow window. All that comes at once is shown
  together for five seconds, unless newer news replaces it. A season's news goes when the harvest is
  shown. A brood that hatches on day 1 is announced as the season starts.
- **A save with any weight or tally outside 0 to 1,000,000 is unreadable,** and brings the usual
  notice. That goes by the number as it's saved, which for a past harvest is in tenths of a kilogram.
  Every save that the game itself has written still loads. No season comes near the limit, and a tally
  that was edited up to it stops there. The game doesn't try to tell whether a duck really did a save's
  damage, so an edited one can hold damage that none did.

## Keys, fingers and high contrast

- **One press of a shortcut key or a button makes one move at most,** however long it's held. That goes
  for Enter and Space on the picture too. Held arrow keys repeat, on the picture and on sliders.
- **A swipe that scrolls leaves every slider as it was,** wherever it begins. A tap sets one as the
  finger lifts, and a sideways drag sets it as it goes.
- **The planner opens at the top of the page.**
- **When a click or a tap brings another screen, another in the same place within a second does
  nothing.** That's after "On to year 2", "Start the season", "To the harvest" and "Start over". The same
  place reaches 32 pixels each way. The keys work at once, and so does a press anywhere else, which also
  ends the wait.
- **Everything that's shown to help you choose can be read in high contrast,** dark or light. With the
  browser's forced colors on, the timelines, their key, the ribbons and the sliders' bands keep their
  colors and get an edge. A score is solid dots among hollow ones, a sheaf that wasn't earned is an empty
  ring, the chosen brood's button is highlighted, and a card with an urgent warning has a heavy border.

## How to play

1. **Plan.** Pick a planting day and a hatching day for each terrace. Its timeline marks in red the
   days when its ducks could harm its rice. Spend the granary on gates and nets.
2. **Tend.** A season is 30 days, or about five minutes, and can be paused, sped up or skipped
   through. Set each terrace's water, and call the ducks by clicking the picture, dragging a brood's
   flag or pressing a corner's button. With the focus on the picture, the arrow keys point and Enter
   calls. Move the large ducks away before they discover the grain. Called ducks can flatten rice on
   their way out, so carry them off young rice with the terrace's basket.
3. **Harvest.** A fair harvest is 50 kg, a fine one 75 and a bumper one 95. Then keep two to four
   ducks, whose appetite, gentleness, growth and plumage pass to next year's eggs, with an eye on the
   year that's foretold. What the winter doesn't eat stays in the granary.

"How to play" on the page has what each size of duck eats and harms, and the keys. The farm is saved
in the browser after every change, along with the ducks that are ticked. A season comes back paused.
Playing in a second tab pauses the first, and a tab that has fallen behind makes its next move on the
newest save.

## The rules that it keeps

These are proved, within the limits that follow the list.

- **A duck chooses among foods that fit its size and lie within its reach.** The food has to be really
  there, on the duck's terrace and near its brood's flag. The reach is its swimming one if it floats,
  and otherwise its walking one. Grain counts once the duck has discovered it, unless it's under a net.
  By day, a hungry duck that has such a food steps nearer to one or eats it, unless it's busy or
  answering a call. It eats nothing else, and by day no food goes unless a large enough duck is at it.
  (`menu.stet`, `foraging.stet`, `season.stet`)
- **A duck moves a step at a time, and never over a wall,** unless it's carried. No bird moves by
  itself from dusk until morning. (`season.stet`)
- **Rice is damaged only by a duck that's at the plant, and is large enough for its stage.** Hatchlings
  harm nothing, ducklings harm only seedlings, and no duck harms tall rice. Every plant starts unharmed.
  Nothing mends a plant, or takes back what it has grown. (`season.stet`, `rice.stet`)
- **A terrace has an urgent warning just when a duck on it is large enough to harm its rice,** unless
  that's grain under a net. (`survey.stet`)
- **In the turn before a duck harms a terrace's rice, that terrace was warning that ducks there, or
  called there, are large enough.** No duck comes onto a terrace unless its flag is there. That all of a
  terrace's plants are at one stage, which this relies on, is only tested. (`survey.stet`, `season.stet`)
- **A terrace warns before the ducks that sleep on it outgrow its rice.** If one wakes there able to
  harm it, the terrace had a warning about the ducks as the night ended. That the warning was there by
  dusk is only tested. The cautions about called ducks and about tomorrow follow their rules under
  "Flags, warnings, news and saves" exactly. (`survey.stet`, `season.stet`)
- **The evening head count includes every bird exactly once.** From dusk until morning there's a count,
  and it has every bird where it really is. Its numbers in the picture run from 1 to 12, each once. That
  each bird has one of them over it, and that they can be read, is only tested. (`head_count.stet`,
  `season.stet`, `art/scene.stet`)
- **No bird is lost or replaced during a season.** Each keeps its name, brood, sex and genes, never
  shrinks, and never forgets the grain. An egg hatches on just the day that was planned. (`season.stet`)
- **No weed or bug gets a start on the rice.** Every plot starts clean, and none turns up in one until
  the night after it's planted. (`season.stet`, `plots.stet`)
- **Skipping, calling and setting the water do nothing extra.** "Skip to evening" gives exactly the
  season that waiting would. A call only moves a brood's flag and sets its ducks off. Setting the water
  changes only that terrace's depth, to what was asked or to all that a dry year has left.
  (`season.stet`)
- **A basket carries just the broods that have a duck on that terrace.** All their ducks and their flags
  are then at the pond, no duck is left on the terrace, and no egg, other bird or other flag has moved.
  A duck in the yard stays there while its flag does. (`season.stet`, `foraging.stet`)
- **Carrying harms no plant and feeds no duck.** The field, the day and its hour are as they were, and
  each duck keeps its weight, its tallies and what it knows of the grain. (`season.stet`)
- **Every gram that a plant or a terrace grew is accounted for** as reaped, flattened, eaten or unripe.
  The harvest is the sum of the terraces' reaped weights, each to the nearest 100 g. (`harvest.stet`)
- **The ducks that are kept are the ones that were ticked.** Going on to the next year works just at
  the harvest, with a hen and a drake ticked and no more than four ducks in all. Only that changes the
  breeding ducks or the record of harvests. (`farm.stet`, `breeding.stet`)
- **Each bird takes after one of the hens and one of the drakes that were kept.** It has the plumage of
  either, and each score is within one of either's. (`farm.stet`, `breeding.stet`)
- **The granary holds exactly the harvests put in, less the food and the spending, and never less than
  nothing.** Going on to the next year puts in the harvest, and takes out 40 kg and 5 for each duck
  kept, or all there is. Only that and the market change it. The farm book has the granary's figures,
  and counts an older save's harvests as all food. (`granary.stet`, `farm.stet`, `book.stet`)
- **The market sells just when it should:** while planning, to a terrace that hasn't got one, if the
  rice is there and it wouldn't be a third net. A purchase takes its price, and undoing it gives all of
  that back. Nothing is paid for twice. A season has the farm's gates and nets, and once it has started
  they can't be undone or lost. (`granary.stet`, `farm.stet`)
- **No grain under a net is ever eaten,** and no duck discovers it while foraging. That foraging is the
  only way to learn of the grain isn't proved. From the day before the grain comes, a netted terrace has
  no warning about the ducks. (`season.stet`, `foraging.stet`, `survey.stet`)
- **No weather changes the water behind a gate.** (`season.stet`)
- **In a dry year the three depths never add up to more than 10 cm,** and it never rains.
  (`season.stet`, `weather.stet`)
- **A new farm's year is ordinary, and each later one is hard, unlike the last, and as foretold.**
  Nothing that's done during a year changes its kind or the next one's. (`farm.stet`, `years.stet`)
- **With "Own brood", a call to a terrace is for that terrace's brood alone,** and one to the yard is for
  those who've hatched. (`audience.stet`)
- **Playing keeps every weight and tally within 0 to 1,000,000.** The granary's total isn't saved, but
  added up from its years, so it has no limit. (`rice.stet`, `season.stet`, `farm.stet`, `granary.stet`)
- **"Start a new farm" takes effect only after a yes.** (`app.stet`)

This is where the proofs stop.

- Apart from the count's numbers and "Start a new farm", they're about the rules and not the page. That
  each control and the clock do the right thing to the season, and that the page shows what the rules
  give, are only tested. So is which farm is played after a reload, or when two tabs are open.
- They take some figures and definitions from the code, so a wrong one would still pass: the weight at
  which each size begins, the age of each stage, each size's reach and the depth that it floats in, how
  near its flag a duck feeds, when it's hungry, how much it grows in a night, what food is in a plot,
  the limit on a tally, and what the count calls each place. Those are only tested.
- They don't rule out a crash or a hang. The two about the page also rest on Stet's experimental model
  of one.
- A save's head count, plants, tallies, parents, water, nets and granary are checked as it's read.
  Nothing is proved about how they came to be as they are, so an edited save can pass.

These are only tested.

- Which of its possible meals a duck likes best, that it gets there, and that called ducks arrive.
- That carried ducks walk back and feed once they're called, and that a player who carries them off as
  soon as the urgent warning shows loses no plant to ducks that were already there.
- That large ducks do tread on rice, and do discover the grain.
- How fast ducks, rice and weeds grow, what the water does, and that breeding improves a flock.
- How often a hopper year's hoppers come, a cold year's warmth and growth, a dry year's first depths,
  and that the hard years are about equally likely. Over ten shepherded hopper years, the hungriest flock
  has to reap 5 kg more on average than an ordinary one, and reaps about 7 more.
- That the timelines, the planner's warnings, the glimpse and "How to play" follow the year and what's
  been bought, and that a complete farm is celebrated once.
- That no two birds share a name, and that a terrace's plants are at the stage that its dates give.
- That the timeline never shows a brood smaller than it turns out to be.
- That care pays. Whole seasons are played in several styles, and their harvests compared.
  Shepherding has to gain over 8 kg on each of three seeds. It gains about 10 kg on average, but 8 or
  less in about one season in eight.
- That a save that the game wrote is read back, and that the limit leaves out no number in a save.
  A real save from before the granary is played to the harvest that it had then.
- The page: its controls by mouse, finger and keyboard, where a dragged flag lands, its figures and
  lists, its news, the market, the book, when a basket is disabled, saving, two tabs, and fitting a
  window that's 360 pixels wide, without a touch screen's larger type. Two tabs that save within a few milliseconds of each other can still
  lose one move.
- Held keys, swipes from each slider, second presses, and where the planner opens. The touch screen is
  emulated.
- High contrast, which is emulated too. A script reads the words and marks of each screen off its
  pixels, dark and light. The icons, the portraits and the urgent warning's border were checked by eye.
- The picture. Tests read back the flags, the water, the ducks, a weed, the sheaves, the gates and
  the nets, and that those change no color sampled from a bird, a number or a flag. They also find
  a number over each bird at dusk, and all twelve clear of the caption and the watched duck's arrow
  when the birds huddle. One reads all twelve numbers' digits off the canvas, and one finds carried
  ducks on the pond in the next frame. The rest was checked by eye, and nobody has listened to the
  sounds.

## Limits

- A second finger's tap can take a dragged flag to another terrace.
- With a touch screen, the farm book cuts "ordinary" short on a tablet, and the market's buttons can
  cross their card's edge at 360 pixels.
- In a few sizes of window, such as 1008 by 768, "Skip to evening" moves on day 10.
- On a phone, the warnings can be below the screen, and a tap that just misses a flag is a call.
- Outside a dry year, gates add nothing for a player who sets the water each morning.

## Where the brief was silent

- Weeds, bugs, cold and the wrong depth of water slow a plant's growth, but never damage it. Only a
  duck does that, by treading on it or eating its grain.
- Each terrace has its own brood of four, but any brood can be called anywhere.
- For a dry year, the notice recommends gates, and draining a terrace that's unplanted or ripe. Its
  glimpse shares the water a centimeter at a time, first by what each terrace's rice needs.
- A gate stops the weather and nothing else, so its terrace still counts toward a dry year's 10 cm. With
  three gates, the forecast leaves out its centimeters.
- When a net is refused both as a third and for its price, it says that only two terraces can have one.
- The book's spending for a year is what was bought in the winter after its harvest.
- The key O chooses "Own brood". Pressing a flag still chooses that one brood.
- No bird dies. Eggs are part of the head count, and the ducks that aren't kept go to the neighbors.
- A save that can't be read gives a new farm, and a notice that says so. Unlike the news, that floats
  over the page until it's dismissed. The save's text is set aside in the browser's storage, though the
  page has no way to bring it back.

## The code

In site/src, rules/ is the game, with no vars or views. art/ paints it, and views/ has the controls.
game.stet holds the farm and runs the clock, and calling.stet follows the pointer. Stet's page tests
can't turn on forced colors, so test/high_contrast.py drives Chromium itself.

The page uses Stet's look, icons, data_table, dialog, toasts, tooltips and shortcuts. It leaves out
extra/zoomable, since a drag on the picture already moves a flag, and data_table's row selection,
since ticking every row at once could never be a valid choice of parents. Toasts carry only the notice
of a lost farm and not the news, since they float over the page and can't be taken down at the harvest.
The sliders are the browser's own, since widgets/range_slider is for two thumbs.
