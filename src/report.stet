// Writes a plan, or the reason why there's none, for a person to read.
import unicode
import ./amounts { microliters }
import ./concentration { Concentration }
import ./contents { Flow, additives_in_wells, flows_in_wells, samples_in_wells }
import ./limits { max_added_steps }
import ./overlay { Experiment }
import ./plan { Plan }
import ./refusal { Fault, Liquid, Refusal }
import ./steps { steps_in }
import ./wells { Well }

pub fn plan_text(plan: Plan, experiment: Experiment) -> Text {
  [
    "Transfers\n{transfer_table(plan)}",
    "Wells\n{well_table(plan, experiment)}",
    "Starting solutions\n{total_table(plan)}",
  ].join("\n")
}

fn transfer_table(plan: Plan) -> Text {
  var rows: List<List<Text>> = [["step", "from", "to", "uL"]]
  for index, step in steps_in(plan) {
    rows.push(["{index + 1}", step.from.name(), step.to.name(), microliters(step.volume)])
  }

  unicode.format_table(rows, [:right, :left, :left, :right])
}

fn well_table(plan: Plan, experiment: Experiment) -> Text {
  flows = flows_in_wells(plan.transfers)
  samples = samples_in_wells(plan, flows, experiment.solutions)
  additives = additives_in_wells(experiment.layout, plan.transfers, flows, experiment.solutions)
  var rows: List<List<Text>> = [["well", "holds", "concentration", "in uL", "out uL", "final uL"]]
  for well in flows.keys().sorted() {
    flow = flows[well]
    if samples.get(well) is some(sample) {
      rows.push(well_row(well, sample.solution, with_unit(sample.concentration, sample.unit), flow))
    } else if not additives.has(well) {
      rows.push(well_row(well, plan.diluent, "-", flow))
    }

    held = additives.get(well) else continue
    for name, concentration in held {
      rows.push(
        well_row(well, name, with_unit(concentration, experiment.solutions[name].unit), flow)
      )
    }
  }

  unicode.format_table(rows, [:left, :left, :right, :right, :right, :right])
}

fn well_row(well: Well, holds: Str, take concentration: Text, flow: Flow) -> List<Text> {
  Flow { received, given } = flow
  [
    well.name(),
    holds,
    concentration,
    microliters(received),
    microliters(given),
    microliters(received - given),
  ]
}

fn with_unit(concentration: Concentration, unit: Str) -> Text { "{concentration.text()} {unit}" }

fn total_table(plan: Plan) -> Text {
  var rows: List<List<Text>> = [["solution", "uL"]]
  for name, total in plan.totals { rows.push([name, microliters(total)]) }
  unicode.format_table(rows, [:left, :right])
}

pub fn refusal_text(refusal: Refusal, experiment: Experiment) -> Text {
  match refusal {
    :faulty_well(well, fault) => "{well.name()} {fault_text(fault, experiment)}"
    :drifted(well, solution) =>
      "{well.name()} would end more than 1% off its concentration of {solution}"
    :too_many_steps => "splitting would add more than {max_added_steps} steps"
  }
}

// Returns the rest of a sentence that begins with the well's name.
fn fault_text(fault: Fault, experiment: Experiment) -> Text {
  limits = experiment.limits
  match fault {
    :overflow(filling) => "has to be filled to {microliters(filling)} uL, "
      + "and a well holds {microliters(limits.capacity)} uL"
    :no_room(wanted, mixture) => "needs {microliters(wanted)} uL of sample and additives, "
      + "and is filled to {microliters(mixture)} uL"
    :too_little(liquid, volume) => "needs {transfer_text(liquid, volume, experiment.diluent)}, "
      + "and the smallest transfer is {microliters(limits.minimum)} uL"
    :cannot_split(liquid, volume) => {
      most = limits.maximum else panic("only a maximum splits a transfer")
      "needs {transfer_text(liquid, volume, experiment.diluent)}, which can't be split into steps "
        + "of at least {microliters(limits.minimum)} uL and at most {microliters(most)} uL"
    }
    :off_dilution(source, sample) => "would get {microliters(sample)} uL from {source.name()}, "
      + "which is more than 1% off its dilution"
    :off_level(additive) => "would be more than 1% off its level of {additive}"
  }
}

fn transfer_text(liquid: Liquid, volume: Int, diluent: Str) -> Text {
  amount = if volume <= 0 { "less than 0.001" } else { microliters(volume) }
  from: Text = match liquid {
    :sample(source) => source.name()
    :top_up(additive) => additive
    :diluent => diluent
  }

  "{amount} uL from {from}"
}
