// What a plan is, the rules that every plan keeps, and the stages in which one is made.
part proofs/plan

import ./additives { TopUp, is_at_level, top_up_at }
import ./amounts { Total, Volume, is_close, is_nearest }
import ./doses { Dose, drawn_from, filled, makes, makes_all, measure, names_last_problem }
import ./drift { all_end_near, check_drift, names_first_drift }
import ./layout { Layout, Recipe, Source, is_in_order, suits }
import ./limits {
  Limits, is_best_split, is_splittable, is_step, max_added_steps, steps_after_first,
}
import ./refusal { Refusal }
import ./schedule {
  dosed, dosed_top_ups, has_diluent_first, has_one_sample_per_well, is_sequenced, is_sound,
  moves_the_doses, part_from, schedule, top_up_from,
}
import ./step_count { check_added_steps, steps_added, steps_added_to }
import ./transfers {
  Transfer, fills_before_drawing, incoming, moved, outgoing, solution_totals, top_ups_into,
  volume_held, volume_stays_in_range,
}
import ./wells { Well }

pub type Plan {
  pub readonly diluent: Text,
  pub readonly limits: Limits,
  pub readonly transfers: List<Transfer>,
  pub readonly totals: Map<Text, Total>,
}
  // Nothing goes into a well once it has been drawn from.
  claim fills_before_drawing(@transfers)

  // A well gets one sample at most, after all of its diluent and its top-ups.
  claim has_diluent_first(@transfers, @diluent)
  claim has_one_sample_per_well(@transfers, @diluent)

  // The instrument can make each transfer, in one step or in several.
  claim every transfer in @transfers {
    transfer.volume >= @limits.minimum and is_splittable(transfer.volume, @limits)
  }

  // However small the maximum is, there's a limit to how many steps that takes.
  claim steps_added(@transfers, @limits) <= 5_000_000

  // No well is given more than it can hold, or gives more than it's given.
  claim every well: Well {
    outgoing(@transfers, :well(well)) <= incoming(@transfers, well) <= @limits.capacity
  }

// Whether a transfer is from the starting solution of one of the recipe's additives.
spec fn is_additive(transfer: Transfer, recipe: Recipe) -> Bool {
  any additive in recipe.additives { transfer.from == :solution(additive.name) }
}

// A blank's source is the diluent itself, so it has no sample.
spec fn sample_of(transfers: [Transfer], well: Well, recipe: Recipe) -> Int {
  if recipe.is_blank { 0 } else { moved(transfers, recipe.source, well) }
}

spec fn is_diluted(transfers: [Transfer], well: Well, recipe: Recipe, diluent: Str) -> Bool {
  mixture = incoming(transfers, well)
  sample = sample_of(transfers, well, recipe)
  sample + top_ups_into(transfers, well) + moved(transfers, :solution(diluent), well) == mixture
    and (recipe.is_blank
      or is_nearest(sample, mixture, recipe.factor) and is_close(sample, mixture, recipe.factor))
}

spec fn are_additives_at_levels(
  transfers: [Transfer],
  well: Well,
  recipe: Recipe,
  limits: Limits,
) -> Bool {
  (sample, mixture) = (sample_of(transfers, well, recipe), incoming(transfers, well))
  every at, additive in recipe.additives {
    top_up = moved(transfers, :solution(additive.name), well)
    top_up == top_up_at(recipe.additives, at, sample, mixture, limits.minimum)
      and is_at_level(additive, top_up, sample, mixture)
  }
}

// Whether the transfers give each well just what its dose has.
spec fn deliver(transfers: [Transfer], doses: [Dose], recipes: [(Well, Recipe)]) -> Bool {
  doses.size == recipes.size
    and every at, (well, recipe) in recipes { is_delivered(transfers, doses[at], well, recipe) }
}

spec fn is_delivered(transfers: [Transfer], dose: Dose, well: Well, recipe: Recipe) -> Bool {
  incoming(transfers, well) == filled(dose)
    and sample_of(transfers, well, recipe) == dose.sample
    and every top_up in dose.top_ups {
      moved(transfers, :solution(top_up.name), well) == top_up.volume
    }
}

// Whether a refusal is true of the doses taken together, and is about their first fault.
spec fn names_fault_of_all(
  refusal: Refusal,
  doses: [Dose],
  recipes: [(Well, Recipe)],
  limits: Limits,
) -> Bool {
  if refusal is not :too_many_steps { return names_first_drift(refusal, doses, recipes) }
  all_end_near(doses, recipes, recipes.size)
    and doses.sum(dose => steps_added_to(dose, limits)) > 5_000_000
}

pub fn make_plan(layout: Layout, limits: Limits, diluent: Str) -> Plan {
  proved require every (_, recipe) in layout.recipes { suits(recipe, diluent) }
  claim if succeeds { result.diluent == diluent and result.limits == limits }

  // Each well ends with exactly its final volume.
  claim if succeeds {
    every (well, recipe) in layout.recipes {
      volume_held(result.transfers, well) == recipe.final_volume
    }
  }

  // At no point does any well, on the map or not, overflow or give more than it holds.
  claim if succeeds {
    every well: Well {
      every done in 0..=result.transfers.size {
        0 <= volume_held(result.transfers[..done], well) <= limits.capacity
      }
    }
  }

  // Each well gets the share of its source that its factor asks for, to the nearest nanoliter and
  // within 1%, and the rest is top-ups and diluent.
  claim if succeeds {
    every (well, recipe) in layout.recipes { is_diluted(result.transfers, well, recipe, diluent) }
  }

  // Each additive gets its top-up, and with what's carried in it's within 1% of its share.
  claim if succeeds {
    every (well, recipe) in layout.recipes {
      are_additives_at_levels(result.transfers, well, recipe, limits)
    }
  }

  // Each concentration that the transfers make is within 1% of the one that was asked for, however
  // long its series is.
  claim if succeeds {
    any doses: List<Dose> {
      deliver(result.transfers, doses, layout.recipes)
        and all_end_near(doses, layout.recipes, layout.recipes.size)
    }
  }

  // Nothing goes into a well that isn't on the map, or comes from anywhere but that well's source,
  // its additives and the diluent. The top-ups are the transfers from its additives.
  claim if succeeds {
    every transfer in result.transfers {
      any (well, recipe) in layout.recipes {
        transfer.to == well
          and transfer.is_top_up == is_additive(transfer, recipe)
          and (transfer.is_top_up
            or transfer.from == recipe.source
            or transfer.from == :solution(diluent))
      }
    }
  }

  // Each total is what the transfers take from that solution.
  claim if succeeds {
    every name: Text {
      (result.totals.get(name) else 0) == outgoing(result.transfers, :solution(name))
    }
  }

  // If any doses could make each well, it only refuses them for a fault of the plan as a whole.
  claim if fails refusal {
    every doses: List<Dose> {
      if makes_all(doses, layout.recipes, limits) {
        names_fault_of_all(refusal, doses, layout.recipes, limits)
      }
    }
  }

  // If none could, it names the last well that can't be made, and the volume that it really needs.
  claim if fails refusal {
    names_last_problem(refusal, layout.recipes, limits)
      or any doses: List<Dose> { makes_all(doses, layout.recipes, limits) }
  }

  doses = measure(layout, limits)
  check_drift(layout, doses)
  proof doses_are_sound(doses, layout.recipes, limits, diluent)
  transfers = schedule(doses, diluent)
  check_added_steps(transfers, limits)
  proof transfers_make_the_plate(transfers, doses, layout.recipes, limits, diluent)
  Plan { diluent, limits, transfers, totals: solution_totals(transfers) }
}
