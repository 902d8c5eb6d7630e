// The moments in a season that are worth announcing.
import ./ducks { Brood }
import ./farm { Farm }
import ./season { Season }

pub type News = hatched(Brood) | found_grain(name: Text, Brood) | completed

// A complete farm has nothing left to buy, so only its first such season follows a purchase.
pub fn news_of(before: Farm, after: Farm) -> List<News> {
  season = after.season else return []
  var news = news_between(before.season, season)
  is_newly_complete = after.fittings().is_complete() and after.granary.newest_fittings().cost() > 0
  if before.season is none and is_newly_complete { news.insert(0, :completed) }
  news
}

// `before` is none if the season has just been started. Only the first of a brood to find the grain
// is news.
pub fn news_between(before: Season?, after: Season) -> List<News> {
  var news = List<News>()
  for brood in Brood.all {
    if after.has_hatched(brood) and before?.has_hatched(brood) != true {
      news.push(:hatched(brood))
    }

    if before is some(earlier)
        and finder(earlier, brood) is none
        and finder(after, brood) is some(name) {
      news.push(:found_grain(name, brood))
    }
  }

  news
}

// Whether there's been another evening's head count. A skip goes from one evening to the next.
pub fn is_newly_counted(before: Season?, after: Season) -> Bool {
  after.is_evening() and (before?.is_evening() != true or before?.day != after.day)
}

fn finder(season: Season, brood: Brood) -> Text? {
  season.flock.first_where(duck => duck.brood == brood and duck.knows_grain)?.name
}
