// Choosing next year's parents, and the eggs that they lay.
import json { Json }
import ./dice { Dice }
import ./ducks { Brood, Duck, Flock, Genes, Score, Sex, brood_size, flock_size }

pub const most_parents = 4

// The percentage of scores that come out one higher than the parent's, and of those one lower.
const chance_of_change = 15

// There are enough for three years, so that no duckling has a parent's name.
const names: List<Text> = [
  "Mochi", "Yuzu", "Kabu", "Nori", "Azuki", "Momo", "Goma", "Sora", "Kuri", "Ume", "Taro", "Hana",
  "Pip", "Dabble", "Reed", "Puddle", "Clover", "Wick", "Minnow", "Button", "Sedge", "Pebble",
  "Fern", "Drizzle", "Miso", "Soba", "Kinako", "Dango", "Mikan", "Shiso", "Udon", "Nashi", "Ponzu",
  "Tofu", "Anko", "Wasabi",
]

pub data Parent { name: Text, sex: Sex, genes: Genes }

pub table Objection | text: Str {
  no_pair           | "Keep at least one hen and one drake."
  no_hen            | "Keep a hen too."
  no_drake          | "Keep a drake too."
  too_many          | "The duck house holds only four through the winter."
}

// The ducks that are kept through the winter. There's always a pair to breed from.
pub type Stock { pub readonly hens: List<Parent>, pub readonly drakes: List<Parent> }
  claim @hens.size >= 1 and @drakes.size >= 1 and @hens.size + @drakes.size <= most_parents
  claim @hens.all(it => it.sex == :hen) and @drakes.all(it => it.sex == :drake)

pub Stock is Json

pub fn objection_to(kept: [Parent]) -> Objection? {
  (has_hen, has_drake) = (kept.any(it => it.sex == :hen), kept.any(it => it.sex == :drake))
  if kept.size > most_parents { return :too_many }
  if has_hen and has_drake { return none }
  if has_hen { :no_drake } else if has_drake { :no_hen } else { :no_pair }
}

pub fn Stock.keep(kept: [Parent]) -> Stock? {
  claim (result is none) == (objection_to(kept) is not none)
  claim if result is some(stock) { is_permutation(stock.hens + stock.drakes, kept) }

  if objection_to(kept) is not none { return none }
  Stock { hens: kept.filter(it => it.sex == :hen), drakes: kept.filter(it => it.sex != :hen) }
}

pub fn Stock.parents(self) -> List<Parent> { @hens + @drakes }

pub fn parent_of(duck: Duck) -> Parent {
  Parent { name: duck.name, sex: duck.sex, genes: duck.genes }
}

// The ducks that the farm starts with.
pub fn founders() -> Stock {
  Stock {
    hens: [
      founder("Obaa", :hen, Genes { appetite: 3, gentleness: 4, growth: 2, plumage: :white }),
      founder("Kaya", :hen, Genes { appetite: 2, gentleness: 3, growth: 3, plumage: :buff }),
    ],
    drakes: [
      founder("Gonbei", :drake, Genes { appetite: 4, gentleness: 2, growth: 3, plumage: :mallard }),
      founder("Kuro", :drake, Genes { appetite: 3, gentleness: 3, growth: 3, plumage: :black }),
    ],
  }
}

fn founder(name: Str, sex: Sex, genes: Genes) -> Parent { Parent { name, sex, genes } }

fn inherit(mother: Score, father: Score, edit dice: Dice) -> Score {
  claim (result - mother).abs() <= 1 or (result - father).abs() <= 1

  score = if dice.chance(50) { mother } else { father }
  roll = dice.below(100)
  change = if roll < chance_of_change { 1 } else if roll < 2 * chance_of_change { -1 } else { 0 }
  (score + change).clamp(1, 5)
}

fn cross(mother: Genes, father: Genes, edit dice: Dice) -> Genes {
  Genes {
    appetite: inherit(mother.appetite, father.appetite, edit dice),
    gentleness: inherit(mother.gentleness, father.gentleness, edit dice),
    growth: inherit(mother.growth, father.growth, edit dice),
    plumage: if dice.chance(50) { mother.plumage } else { father.plumage },
  }
}

// Every brood has two hens and two drakes, so there's always a pair to keep.
pub fn Stock.lay_eggs(self, year: Int, seed: u32) -> Flock {
  var dice = Dice { state: ~seed }, eggs = List<Duck>()
  for bird in 0..flock_size {
    mother = @hens[dice.below(@hens.size)]
    father = @drakes[dice.below(@drakes.size)]
    eggs.push(Duck {
      name: names[(year - 1).floor_mod(3) * flock_size + bird],
      brood: Brood.all[bird / brood_size],
      sex: if bird % 2 == 0 { :hen } else { :drake },
      genes: cross(mother.genes, father.genes, edit dice),
    })
  }

  eggs
}
