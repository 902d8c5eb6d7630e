// Choosing next year's parents, and the eggs that they lay.
import json { Json }
import ./dice { Dice }
import ./ducks { Brood, Duck, Flock, Genes, Score, Sex, brood_size, flock_size }
import ./luck

pub const most_parents = 4

// The percentage of scores that come out one higher than the parent's, and of those one lower.
const chance_of_change = 15

// There are enough for three years, so that no duckling has a parent's name.
const names: List<Text> = [
  "Mochi", "Yuzu", "Kabu", "Nori", "Azuki", "Momo", "Goma", "Sora", "Kuri", "Ume", "Taro", "Hana",
  "Pip", "Dabble", "Reed", "Puddle", "Clover", "Wick", "Minnow", "Button", "Sedge", "Pebble",
  "Fern", "Drizzle", "Miso", "Soba", "Kinako", "Dango", "Mikan", "Shiso", "Udon", "Nashi", "Ponzu",
  "Tofu", "Anko", "Wasabi",
]

pub data Parent { name: Text, sex: Sex, genes: Genes }

pub table Objection | text: Str {
  no_pair           | "Keep at least one hen and one drake."
  no_hen            | "Keep a hen too."
  no_drake          | "Keep a drake too."
  too_many          | "The duck house holds only four through the winter."
}

// The ducks that are kept through the winter. There's always a pair to breed from.
pub type Stock { pub readonly hens: List<Parent>, pub readonly drakes: List<Parent> }
  claim @hens.size >= 1 and @drakes.size >= 1 and @hens.size + @drakes.size <= most_parents
  claim @hens.all(it => it.sex == :hen) and @drakes.all(it => it.sex == :drake)

pub Stock is Json

pub spec fn can_winter(kept: [Parent]) -> Bool {
  kept.size <= 4 and kept.any(it => it.sex == :hen) and kept.any(it => it.sex == :drake)
}

pub fn objection_to(kept: [Parent]) -> Objection? {
  claim (result is none) == can_winter(kept)

  (has_hen, has_drake) = (kept.any(it => it.sex == :hen), kept.any(it => it.sex == :drake))
  if kept.size > most_parents { return :too_many }
  if has_hen and has_drake { return none }
  if has_hen { :no_drake } else if has_drake { :no_hen } else { :no_pair }
}

pub fn Stock.keep(kept: [Parent]) -> Stock? {
  claim (result is not none) == can_winter(kept)
  claim if result is some(stock) { is_permutation(stock.hens + stock.drakes, kept) }

  if objection_to(kept) is not none { return none }
  Stock { hens: kept.filter(it => it.sex == :hen), drakes: kept.filter(it => it.sex != :hen) }
}

pub fn Stock.parents(self) -> List<Parent> { @hens + @drakes }

pub fn parent_of(duck: Duck) -> Parent {
  claim result.name == duck.name and result.sex == duck.sex and result.genes == duck.genes

  Parent { name: duck.name, sex: duck.sex, genes: duck.genes }
}

// The ducks that the farm starts with.
pub fn founders() -> Stock {
  Stock {
    hens: [
      founder("Obaa", :hen, Genes { appetite: 3, gentleness: 4, growth: 2, plumage: :white }),
      founder("Kaya", :hen, Genes { appetite: 2, gentleness: 3, growth: 3, plumage: :buff }),
    ],
    drakes: [
      founder("Gonbei", :drake, Genes { appetite: 4, gentleness: 2, growth: 3, plumage: :mallard }),
      founder("Kuro", :drake, Genes { appetite: 3, gentleness: 3, growth: 3, plumage: :black }),
    ],
  }
}

fn founder(name: Str, sex: Sex, genes: Genes) -> Parent { Parent { name, sex, genes } }

spec fn takes_after(score: Score, mother: Score, father: Score) -> Bool {
  (score - mother).abs() <= 1 or (score - father).abs() <= 1
}

// One of the hens and one of the drakes could have a duckling with these genes.
pub spec fn Stock.could_pass_on(self, genes: Genes) -> Bool {
  any hen in @hens {
    any drake in @drakes { is_cross_of(genes, hen.genes, drake.genes) }
  }
}

spec fn is_cross_of(child: Genes, mother: Genes, father: Genes) -> Bool {
  takes_after(child.appetite, mother.appetite, father.appetite)
    and takes_after(child.gentleness, mother.gentleness, father.gentleness)
    and takes_after(child.growth, mother.growth, father.growth)
    and (child.plumage == mother.plumage or child.plumage == father.plumage)
}

fn inherit(mother: Score, father: Score, edit dice: Dice) -> Score {
  claim takes_after(result, mother, father)

  score = if dice.chance(50) { mother } else { father }
  roll = dice.below(100)
  change = if roll < chance_of_change { 1 } else if roll < 2 * chance_of_change { -1 } else { 0 }
  (score + change).clamp(1, 5)
}

fn cross(mother: Genes, father: Genes, edit dice: Dice) -> Genes {
  claim is_cross_of(result, mother, father)

  Genes {
    appetite: inherit(mother.appetite, father.appetite, edit dice),
    gentleness: inherit(mother.gentleness, father.gentleness, edit dice),
    growth: inherit(mother.growth, father.growth, edit dice),
    plumage: if dice.chance(50) { mother.plumage } else { father.plumage },
  }
}

pub fn Stock.lay_eggs(self, year: Int, seed: u32) -> Flock {
  claim every egg in result {
    egg.size() == :egg and not egg.knows_grain and @could_pass_on(egg.genes)
  }

  // Every brood has two hens and two drakes, so there's always a pair to keep.
  claim every bird in 0..flock_size {
    Int(result[bird].brood) == bird / brood_size and (result[bird].sex == :hen) == (bird % 2 == 0)
  }

  var dice = luck.egg_dice(seed), eggs = List<Duck>()
  for bird in 0..flock_size {
    mother = @hens[dice.below(@hens.size)]
    father = @drakes[dice.below(@drakes.size)]
    eggs.push(Duck {
      name: names[(year - 1).floor_mod(3) * flock_size + bird],
      brood: Brood.all[bird / brood_size],
      sex: if bird % 2 == 0 { :hen } else { :drake },
      genes: cross(mother.genes, father.genes, edit dice),
    })
  }

  eggs
}
