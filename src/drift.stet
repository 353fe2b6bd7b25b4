// How far each concentration ends from the one that was asked for, once the errors of all the wells
// in its series have added up.
import ./additives { Additive }
import ./doses { Dose, filled }
import ./layout { Recipe }
import ./wells { Well }

spec data Fraction { top: Int, bottom: Int }

spec fn times(fraction: Fraction, top: Int, bottom: Int) -> Fraction {
  Fraction { top: fraction.top * top, bottom: fraction.bottom * bottom }
}

// A strength is the concentration that's made over the one that's asked for. This is that of a
// well's sample, if it has one, after `count` doses. Each well along the series multiplies it by
// the part of that well that's sample, and by its factor.
spec fn sample_strength(
  doses: [Dose],
  recipes: [(Well, Recipe)],
  count: Int,
  well: Well,
) -> Fraction? {
  if not 0 < count <= min(doses.size, recipes.size) { return none }
  (dose, (last, recipe)) = (doses[count - 1], recipes[count - 1])
  if last != well { return sample_strength(doses, recipes, count - 1, well) }
  if recipe.is_blank { return none }
  in_source = match recipe.source {
    :solution(_) => Fraction { top: 1, bottom: 1 }
    :well(source) => try sample_strength(doses, recipes, count - 1, source)
  }

  times(in_source, dose.sample * recipe.factor.units, filled(dose) * 1_000_000)
}

// The part of a well that's an additive's starting solution, after `count` doses: its top-up, and
// what its source really has in the sample.
spec fn additive_part(
  doses: [Dose],
  recipes: [(Well, Recipe)],
  count: Int,
  well: Well,
  name: Text,
) -> Fraction {
  nothing = Fraction { top: 0, bottom: 1 }
  if not 0 < count <= min(doses.size, recipes.size) { return nothing }
  (dose, (last, recipe)) = (doses[count - 1], recipes[count - 1])
  if last != well { return additive_part(doses, recipes, count - 1, well, name) }
  top_up = dose.top_ups.first_where(own => own.name == name) else return nothing
  in_source = match recipe.source {
    :solution(_) => nothing
    :well(source) => additive_part(doses, recipes, count - 1, source, name)
  }

  mixed(in_source, dose.sample, top_up.volume, filled(dose))
}

spec fn mixed(in_source: Fraction, sample: Int, top_up: Int, mixture: Int) -> Fraction {
  Fraction {
    top: sample * in_source.top + top_up * in_source.bottom,
    bottom: mixture * in_source.bottom,
  }
}

// The strength of one of the additives of the well at this position.
spec fn additive_strength(
  doses: [Dose],
  recipes: [(Well, Recipe)],
  at: Int,
  well: Well,
  additive: Additive,
) -> Fraction {
  times(
    additive_part(doses, recipes, at + 1, well, additive.name),
    additive.factor.units,
    1_000_000,
  )
}

// Whether a strength is within 1% of 1, give or take 4 parts in 10^18 for each well on the map.
spec fn is_near(strength: Fraction, wells: Int) -> Bool {
  strength.bottom > 0
    and (strength.top - strength.bottom).abs() * 1_000_000_000_000_000_000
      <= strength.bottom * (10_000_000_000_000_000 + 4 * wells)
}

// Whether the well at this position ends near its concentrations of its sample and of these
// additives.
spec fn ends_near(
  doses: [Dose],
  recipes: [(Well, Recipe)],
  at: Int,
  well: Well,
  additives: [Additive],
) -> Bool {
  (if sample_strength(doses, recipes, at + 1, well) is some(own) { is_near(own, recipes.size) })
    and every additive in additives {
      is_near(additive_strength(doses, recipes, at, well, additive), recipes.size)
    }
}

// Whether the first `count` wells all end near the concentrations that were asked for.
pub spec fn all_end_near(doses: [Dose], recipes: [(Well, Recipe)], count: Int) -> Bool {
  every at, (well, recipe) in recipes {
    if at < count { ends_near(doses, recipes, at, well, recipe.additives) }
  }
}
