import ./helpers { ordinary_eggs }
import ./plan { first_plan }

test "a season left to itself has three hatchings, three discoveries and thirty counts" {
  set_time_limit(120s)
  var season = Season(first_plan, ordinary_eggs(), 1), news = List<News>()
  while not season.is_over() {
    before = copy season
    season.advance()
    news.append(news_between(before, season))
  }

  expect news.filter(it => it is :hatched(_))
    == [:hatched(:red), :hatched(:violet), :hatched(:blue)]
  expect news.count(it => it is :found_grain(_, _)) == 3 and news.count(it => it == :counted) == 30
}
