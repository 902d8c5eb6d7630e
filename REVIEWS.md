# Reviews

## 2027-01-09, after the baskets (2d21573)

I found no bug in the rules, the figures or the saves, and two small ones in the layout.

### What I tried

- 100 seasons on 25 farms, with random plans, calls, water and carries. Every harmed plant had a large
  enough duck at it, every count had each bird once, no timeline showed a brood too small, and each
  evening's save was read back unchanged.
- The built page in Chromium, by mouse, keys and touch, from 320 to 2,560 pixels wide: a whole year,
  double clicks, carrying twice, buying everything, sorting the parents, a book of 2,000 years, and
  answering no and then yes to "Start a new farm".
- Two windows at once, a save that's cut short or empty, and full storage, which brings a notice.

### Bugs

Both show only with a touch screen, where the type is larger. Narrowing a desktop window isn't enough.

1. **On a tablet, the farm book cuts off a year's kind.** At 1024 by 768 with touch, open "Farm book" in
   any year after the first. Year 1's kind should read "ordinary", since README.md says that the book
   has each year's kind. It reads "ordin…". It's also cut at 768 and 1,180 pixels wide.
2. **On a phone, the market spills out of its card.** At 360 by 800 with touch, plan a year with 260 kg
   in the granary. The buttons should be inside the card, since README.md says that the page fits a
   phone of that width. "Farm book" and both "Low terrace" buttons stick out over its right border.
   They can still be pressed. At 375 pixels they fit.

### For the owner to decide

1. **Holding E throws a season away.** Each repeat of the key skips another day, and is saved. Under two
   seconds of repeats took day 1 to the harvest, "A lean year: 32.5 kg", with no way back. Holding P
   likewise flips between pausing and resuming.
2. **On a phone, scrolling can change the water.** At 390 by 800, a swipe up the page that began on the
   right end of the high terrace's slider scrolled, and also took its water from 0 to 11 cm.
3. **Ducks that are called to rice on the last day that they can harm it get no warning until they're
   there.** On the first plan, on the morning of day 11, set the high terrace to 4 cm, choose "Red brood"
   and call it to that terrace's front right. The card says only "4 swimming". After "Skip to evening",
   the seedlings have gone from 100% to 94% unharmed. That follows README.md's rule, which looks only
   at tomorrow's stage.
4. **A second press of "On to year 2" can land on the planner.** At 1280 by 720, scrolled to the end,
   "Start the season" comes up under the pointer. A true double click is ignored, but a separate click
   starts the year, with no planning and no market. At 390 by 800, a double tap moved the low terrace's
   planting from day 1 to day 7.
5. **A move in a second window can be lost,** as README.md says. With the first window running at 4×,
   3 of 80 calls in the second were lost, and the first then kept running. At 1×, none of 60 was.
6. **A farm whose save can't be read is gone, for a player,** as README.md says. With a save cut short,
   the notice shows and the text is set aside, but nothing on the page brings it back or hands it over.
