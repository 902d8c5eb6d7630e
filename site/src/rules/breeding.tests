import ./helpers { ordinary }

fn birds(sexes: [Sex]) -> List<Parent> { sexes.map(sex => founder("Pip", sex, ordinary)) }

test "the winter's stock needs a hen and a drake, and has room for four" {
  expect objection_to([]) == :no_pair
  expect objection_to(birds([:hen, :hen])) == :no_drake
  expect objection_to(birds([:drake])) == :no_hen
  expect objection_to(birds([:drake, :hen])) is none
  expect objection_to(birds([:drake, :hen, :hen, :hen])) is none
  expect objection_to(birds([:drake, :hen, :hen, :hen, :drake])) == :too_many
}

test "eggs take after their parents" (seed: u32) {
  genes = Genes { appetite: 5, gentleness: 1, growth: 3, plumage: :black }
  stock = Stock { hens: [founder("Pip", :hen, genes)], drakes: [founder("Wick", :drake, genes)] }
  for egg in stock.lay_eggs(2, seed) {
    expect egg.genes.appetite >= 4 and egg.genes.gentleness <= 2 and 2 <= egg.genes.growth <= 4
    expect egg.genes.plumage == :black and egg.size() == :egg
  }
}

test "no two birds share a name, from one year to the next" {
  year = each(1..=4)
  eggs = founders().lay_eggs(year, 1) + founders().lay_eggs(year + 1, 1)
  expect Set.of(eggs.map(egg => egg.name)).size == 24
}

test "keeping the hungriest ducks breeds a hungrier flock" {
  var eggs = founders().lay_eggs(1, 1)
  first_year = eggs.sum(egg => egg.genes.appetite)
  for year in 2..=5 {
    best = Sex.all.filter_map(
      sex => eggs.filter(egg => egg.sex == sex).max_by(egg => egg.genes.appetite)
    )
    stock = Stock.keep(best.map(parent_of)) else panic("there's always a pair")
    eggs = stock.lay_eggs(year, u32(year))
  }

  expect first_year <= 42 and eggs.sum(egg => egg.genes.appetite) >= 54
}
