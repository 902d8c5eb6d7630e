// The news that's on the board, how long it stays there, and the sounds that come with it.
import ./game
import ./rules/farm { Farm }
import ./rules/news { News, is_newly_counted, news_of }
import ./sounds

const time_to_read = 5s

pub var shown: List<News> = []

// Tells the player what's worth telling about this change to the farm.
pub fn announce(before: Farm, after: Farm) {
  latest = news_of(before, after)
  for news in latest {
    match news {
      :hatched(_) => sounds.peeps()
      :found_grain(_, _) => sounds.quacks()
      :completed => sounds.fanfare()
    }
  }

  // The count has a card of its own, so it rings a bell and takes no news down.
  if after.season is some(season) and is_newly_counted(before.season, season) {
    sounds.evening_bell()
  }

  if not latest.is_empty() { show(latest) }
}

action show(latest: List<News>) {
  restart if running

  @shown = latest
  await sleep(time_to_read)
  @shown = []
}

task end_with_the_season {
  run while game.phase != :growing

  @shown = []
}
