import ./fittings { Ware }
import ./helpers { complete_farm, ordinary_eggs, reaping, wintered }
import ./hillside { Terrace }
import ./plan { first_plan }

test "a season left to itself has three hatchings, three discoveries and thirty counts" {
  set_time_limit(120s)
  var season = Season(first_plan, ordinary_eggs(), 1), news = List<News>(), counts = 0
  while not season.is_over() {
    before = copy season
    season.advance()
    news.append(news_between(before, season))
    if is_newly_counted(before, season) { counts += 1 }
  }

  expect news.filter(it => it is :hatched(_))
    == [:hatched(:red), :hatched(:violet), :hatched(:blue)]
  expect news.count(it => it is :found_grain(_, _)) == 3 and counts == 30
}

fn celebrations_on_starting(edit farm: Farm) -> Int {
  var count = 0
  while farm.phase() != :harvest {
    before = copy farm
    if farm.phase() == :planning { farm.start_season() } else { farm.tend(:skip_to_evening) }
    count += news_of(before, farm).count(it => it == :completed)
  }

  // The harvest has to cover the food, or there might be too little left for the last net.
  farm = wintered(reaping(farm, 50))
  count
}

test "only the first season with three gates and two nets is celebrated" {
  set_time_limit(120s)
  (ware, terrace) = each((Ware.gate, Terrace.high), (Ware.net, Terrace.low))
  var farm = complete_farm()
  farm.undo(ware, terrace)
  expect celebrations_on_starting(edit farm) == 0
  farm.buy(ware, terrace)
  expect celebrations_on_starting(edit farm) == 1
  expect celebrations_on_starting(edit farm) == 0
}
