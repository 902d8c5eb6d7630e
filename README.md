# Ducklings in the Rice

A small farming game on a 2D canvas. You raise twelve ducklings and three terraces of rice together,
keeping the birds big enough to weed the rice, and the rice big enough to survive them.

It's written in Stet, whose pages are experimental. It has been tried only in Chromium.

    stet run --watch    # serves it at http://127.0.0.1:8080 (needs Node 22.15 or later)
    stet prove          # proves the claims
    stet test           # runs the tests, of which the page's need Chromium

## How to play

1. **Plan.** Pick a planting day and a hatching day for each terrace. Its timeline marks in red the
   days when its ducks could harm its rice.
2. **Tend.** A season is 30 days, or about five minutes, and can be paused, sped up or skipped
   through. Set each terrace's water, and call the ducks by clicking the picture, dragging a brood's
   flag or pressing a corner's button. Move the large ducks away before they discover the grain.
3. **Harvest.** A fair harvest is 50 kg, a fine one 75 and a bumper one 95. Then keep two to four
   ducks, whose appetite, gentleness, growth and plumage pass to next year's eggs.

"How to play" on the page has what each size of duck eats and harms, and the keys. The farm is saved
in the browser after every change. A season comes back paused, and playing in a second tab pauses
the first.

## The rules that it keeps

These are proved, for every state of the game.

- **A duck chooses among foods that fit its size and lie within its reach.** The meal that it picks
  is really there, fits its present size, is on its own terrace, and is within its swimming reach if
  it floats or its walking reach if it doesn't. It finds a meal whenever there's such a food near
  its flag, leaving aside grain that it hasn't discovered. In a duck's turn it moves one step at
  most, and food goes only from the plot where it stands, and only if that food fits it.
  (`menu.stet`, `foraging.stet`)
- **Rice is damaged only by a duck that's large enough for that plant's stage.** Whenever time moves
  on and a plant's damage changes, such a duck is at that plant. Calling the ducks or setting the
  water leaves every plant as it was, and the passing of time never takes back what a plant has
  grown. Hatchlings harm nothing, ducklings harm only seedlings, and no duck harms tall rice.
  (`season.stet`, `rice.stet`)
- **The evening head count includes every bird exactly once.** No other kind of count can be made.
  At each dusk the count has every bird where it really is, and no bird is lost or replaced as time
  passes. (`head_count.stet`, `season.stet`)
- **Every gram that a plant grew is accounted for** as reaped, flattened, eaten or unripe, and a
  terrace's reaped weight is the sum of its plants'. (`harvest.stet`)
- **The ducks that are kept are the ones that were chosen,** and always include a hen and a drake, with
  no more than four in all. (`breeding.stet`)

These are only tested.

- That a hungry duck goes to the meal that it chose, and that called ducks arrive.
- How fast ducks, rice and weeds grow, what the water does, and what ducklings inherit.
- That the timeline never shows a brood smaller than it turns out to be.
- That care pays. Whole seasons are played in several styles, and their harvests compared.
- The page: its controls, its figures and lists, saving, and fitting a phone. Of the picture, tests
  read back the flags, the water, the ducks, a weed and the sheaves. The rest was checked by eye, and the sounds have
  not been checked at all.

## Where the brief was silent

- Weeds, bugs, cold and the wrong depth of water slow a plant's growth, but never damage it. Only a
  duck does that, by treading on it or eating its grain.
- Each terrace has its own brood of four, but any brood can be called anywhere.
- No bird dies. Eggs are part of the head count, and the ducks that aren't kept go to the neighbors.
- A save that can't be read gives a new farm.

## The code

In site/src, rules/ is the game, with no vars or views. art/ paints it, and views/ has the controls.
game.stet holds the farm and runs the clock, and calling.stet follows the pointer.

The page uses Stet's look, icons, data_table, dialog, toasts, tooltips and shortcuts. It leaves out
extra/zoomable, since a drag on the picture already moves a flag, and data_table's row selection,
since ticking every row at once could never be a valid choice of parents.
