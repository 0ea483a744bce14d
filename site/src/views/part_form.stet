// The figures for the part that's selected.
import icons { Icon }
import ../rules/parts { Kind, Model, Part }
import ../state/part_edits
import ./field { Field, Fields }

table purpose(model: Model) -> Str {
  :round_tank or :raceway or :nursery_tub => "Where the fish breathe, eat and make their waste."
  :drum_screen                            => "A turning mesh that strains out droppings and uneaten feed."
  :bow_screen                             => "A curved sieve. It needs no power, but a good drop."
  :moving_bed                             => "Bacteria on carriers, stirred by air, turn ammonia into nitrate."
  :fixed_bed                              => "Bacteria on sunken blocks. They take all their oxygen from the water."
  :trickling_tower                        => "Water rains over the bacteria, and picks up air as it falls."
  :air_basin                              => "Bubbles bring the water toward air saturation, from below or above."
  :oxygen_box                             => "Water falls a short way through pure oxygen."
  :oxygen_cone                            => "Dissolves pure oxygen under pressure, so it belongs after a pump."
  :low_lift_pump                          => "Moves a lot of water a short way up."
  :high_lift_pump                         => "Moves less water, but can feed a tower or a cone."
  :water_exchange                         => "Swaps a little water for new. It's the only way out for nitrate."
}

pub view PartForm(part: Part) {
  models = Model.all.filter(model => model.kind == part.model.kind)

  <Fields title={part.model.title}>
    <small class="muted">{purpose(part.model)}</small>
    if models.size > 1 {
      <select aria-label="Type" value={part.model} on.change={part_edits.swap(part.id, value)}>
        for model in models { <option value={model.name}>{model.title}</option> }
      </select>
    }
    <Field
      label="Water level"
      unit="m"
      amount={part.level}
      on.change={part_edits.change(part.id, it => it.level = value)}
    />
  </Fields>
  <Fields title="Sample figures, for each one">
    <SizeFields part={part}/>
    if part.model.kind is :screen | :biofilter | :oxygen { <TreatmentFields part={part}/> }
    <Field
      label="Power"
      unit="kW"
      amount={part.figures.kilowatts}
      on.change={part_edits.change(part.id, it => it.figures.kilowatts = value)}
    />
    <Field
      label="Price"
      unit="€"
      amount={part.figures.price}
      on.change={part_edits.change(part.id, it => it.figures.price = value)}
    />
  </Fields>
  if part.model.kind != :tanks {
    <button on.click={part_edits.remove(part.id)}>
      <Icon name={icons.trash_2}/>"Remove this part"
    </button>
  }
}

table flow_label(kind: Kind) -> Str {
  :pump     => "Flow with no lift"
  :exchange => "New water"
  else      => "Most flow"
}

view SizeFields(part: Part) {
  kind = part.model.kind
  head_label = if kind == :pump { "Highest lift" } else { "Head needed at inlet" }

  if kind == :tanks {
    <Field
      label="Volume"
      unit="m³"
      amount={part.figures.volume}
      on.change={part_edits.change(part.id, it => it.figures.volume = value)}
    />
  } else {
    <Field
      label={flow_label(kind)}
      unit="m³/h"
      amount={part.figures.flow}
      on.change={part_edits.change(part.id, it => it.figures.flow = value)}
    />
  }
  <Field
    label={head_label}
    unit="m"
    amount={part.figures.head}
    on.change={part_edits.change(part.id, it => it.figures.head = value)}
  />
}

table treatment_labels(kind: Kind) -> (Str, Str) {
  :screen    => ("Solids caught per pass", "Most solids a day")
  :biofilter => ("Ammonia used per pass", "Most ammonia a day")
  else       => ("Gap closed per pass", "Most oxygen a day")
}

view TreatmentFields(part: Part) {
  (per_pass, per_day) = treatment_labels(part.model.kind)

  if part.model is :oxygen_box | :oxygen_cone {
    <Field
      label="Oxygen it aims for"
      unit="mg/L"
      amount={part.figures.oxygen_target}
      on.change={part_edits.change(part.id, it => it.figures.oxygen_target = value)}
    />
  }
  <Field
    label={per_pass}
    unit="%"
    amount={part.figures.efficiency}
    on.change={part_edits.change(part.id, it => it.figures.efficiency = value)}
  />
  <Field
    label={per_day}
    unit="kg"
    amount={part.figures.rating}
    on.change={part_edits.change(part.id, it => it.figures.rating = value)}
  />
  if part.model.kind == :biofilter {
    <Field
      label="Aeration per pass"
      unit="%"
      amount={part.figures.aeration}
      on.change={part_edits.change(part.id, it => it.figures.aeration = value)}
    />
  }
}
