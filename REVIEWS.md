# Reviews

## 2027-01-09, after the baskets (2d21573)

I found no bug in the rules, the figures or the saves, and two small ones in the layout.

### What I tried

- 100 seasons on 25 farms, with random plans, calls, water and carries. Every harmed plant had a large
  enough duck at it, every count had each bird once, no timeline showed a brood too small, and each
  evening's save was read back unchanged.
- The built page in Chromium, by mouse, keys and touch, from 320 to 2,560 pixels wide: a whole year,
  double clicks, carrying twice, buying everything, sorting the parents, a book of 2,000 years, and
  answering no and then yes to "Start a new farm".
- Two windows at once, a save that's cut short or empty, and full storage, which brings a notice.

### Bugs

Both show only with a touch screen, where the type is larger. Narrowing a desktop window isn't enough.

1. **On a tablet, the farm book cuts off a year's kind.** At 1024 by 768 with touch, open "Farm book" in
   any year after the first. Year 1's kind should read "ordinary", since README.md says that the book
   has each year's kind. It reads "ordin…". It's also cut at 768 and 1,180 pixels wide.
2. **On a phone, the market spills out of its card.** At 360 by 800 with touch, plan a year with 260 kg
   in the granary. The buttons should be inside the card, since README.md says that the page fits a
   phone of that width. "Farm book" and both "Low terrace" buttons stick out over its right border.
   They can still be pressed. At 375 pixels they fit.

### For the owner to decide

1. **Holding E throws a season away.** Each repeat of the key skips another day, and is saved. Under two
   seconds of repeats took day 1 to the harvest, "A lean year: 32.5 kg", with no way back. Holding P
   likewise flips between pausing and resuming.
2. **On a phone, scrolling can change the water.** At 390 by 800, a swipe up the page that began on the
   right end of the high terrace's slider scrolled, and also took its water from 0 to 11 cm.
3. **Ducks that are called to rice on the last day that they can harm it get no warning until they're
   there.** On the first plan, on the morning of day 11, set the high terrace to 4 cm, choose "Red brood"
   and call it to that terrace's front right. The card says only "4 swimming". After "Skip to evening",
   the seedlings have gone from 100% to 94% unharmed. That follows README.md's rule, which looks only
   at tomorrow's stage.
4. **A second press of "On to year 2" can land on the planner.** At 1280 by 720, scrolled to the end,
   "Start the season" comes up under the pointer. A true double click is ignored, but a separate click
   starts the year, with no planning and no market. At 390 by 800, a double tap moved the low terrace's
   planting from day 1 to day 7.
5. **A move in a second window can be lost,** as README.md says. With the first window running at 4×,
   3 of 80 calls in the second were lost, and the first then kept running. At 1×, none of 60 was.
6. **A farm whose save can't be read is gone, for a player,** as README.md says. With a save cut short,
   the notice shows and the text is set aside, but nothing on the page brings it back or hands it over.

## 2027-01-09, a second look (e088907)

I looked where the review above didn't, and found three small bugs in the page. I found none in the
rules, the figures or the saves. The findings above are still open, since the code hasn't changed.

### What I tried

- 120 saves that five earlier versions wrote, from planning to the harvest. All loaded with the same
  figures. A tab still running the version before the granary couldn't overwrite a newer farm.
- Storage that's blocked, cleared in mid-season, or full and then freed. The Back button after another
  window had played on, and a new farm started while another window was running.
- Where the controls are on each evening of a season, at 19 window sizes. Two fingers, pinching, large
  type and high contrast. The keys inside dialogs and on sliders, and dragging past a dry year's water.
- 20 seasons of each kind of year with each score at 1 and 5, with gates, and with nine hatching days.
  What each hard year's notice says of appetite, growth, early hatching and gates does help.
- A whole season at 4× in real time, over which the page's memory stayed near 5 MB.

It was all in Chromium, with touch and high contrast emulated.

### Bugs

1. **On day 10, "Skip to evening" can jump away, so that the next click starts the clock.** In a window
   of 1024 by 640, start a season, pause it, and click the middle of "Skip to evening" eleven times
   without moving the mouse. That should give the evening of day 11, still paused. But on day 10 the top
   bar wraps and the button moves 89 pixels, so the last click lands on "4×". Five seconds later it was
   day 12, and still running. At 1366 by 640 the click lands on "1×". Only narrow ranges of sizes do it,
   and other fonts may shift them. It also happens at 1008 by 768, but not at 1024 by 768.
2. **A second finger takes a dragged flag to another terrace.** At 390 by 800 with touch, on the evening
   of day 9, drag the violet flag 70 pixels along its row. Before letting go, tap the low terrace's right
   end with another finger. README.md says that a flag that's dragged along its row stays on its terrace,
   and without the tap it lands in column 7 of that row. With it, the flag lands on the low terrace, and
   the brood is called there. A tap on the high terrace sent it to that one, among the seedlings.
3. **In high contrast, the ducks' scores and the timelines are blank.** Turn on forced colors, as
   Windows's contrast themes do, with a dark theme. The harvest should show each duck's scores, since
   the parents are chosen by them. "Appetite", "Gentle" and "Growth" are empty for all twelve, and a lean
   year's three sheaves all look earned. The planner's timelines are gone too, and the chosen brood's
   name is black on dark gray.

### For the owner to decide

1. **Carrying at the first urgent warning can still lose a plant,** though README.md lists as tested that
   it loses none. A duck can tread on the rice with the same step that brings it onto the terrace. On the
   first plan, on the evening of day 8, call the red brood to the high terrace, and carry in the very
   turn that the warning shows. Rice was flattened in 14 of 30 seasons, and on the page it left "99%
   unharmed". The caution about tomorrow does show first. With no calls, 336 seasons lost nothing.
2. **On a phone, just missing a flag can call every duck off the rice.** At 390 by 800, a cloth is about
   10 by 8 pixels. With "Own brood" chosen and the blue flag at the high terrace's back left, a tap 9
   pixels above the middle of its cloth sent all three flags to the yard. A sideways swipe across the
   picture is also a call, to where it ends.
3. **On a phone, the warnings are out of sight while the season runs.** At 390 by 800, with "Pause" in
   view, the middle and low terraces' cards are below the screen. The low terrace's basket is over
   1,000 pixels from "Pause".
4. **Outside a dry year, gates add nothing for a player who sets the water each morning.** On the first
   plan, shepherded seasons averaged the same with three gates as with none: 93.8 kg in ordinary years,
   84.4 in hopper years and 76.5 in cold ones. In dry years they added 9.6 kg. Gentleness made no
   difference on that plan in any kind of year.
