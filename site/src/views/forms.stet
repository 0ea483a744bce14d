// The forms for everything but the parts.
import ../state
import ./feed_table { FeedTable }
import ./field { Field, Fields }

pub view StockForm() {
  <Fields title="Stock and feeding">
    <Field
      label="Number of fish"
      unit=""
      amount={state.current.stock.fish}
      on.change={state.change(it => it.stock.fish = value)}
    />
    <Field
      label="Weight of each"
      unit="kg"
      amount={state.current.stock.weight}
      on.change={state.change(it => it.stock.weight = value)}
    />
    <Field
      label="Daily feed, by body weight"
      unit="%"
      amount={state.current.stock.feed_rate}
      on.change={state.change(it => it.stock.feed_rate = value)}
    />
  </Fields>
  <Fields title="Growing on">
    <Field
      label="Harvest weight"
      unit="kg"
      blank="No plan"
      amount={state.current.plan.harvest_weight}
      on.change={state.change(it => it.plan.harvest_weight = value)}
    />
    <Field
      label="Feed conversion"
      unit="kg/kg"
      amount={state.current.plan.conversion}
      on.change={state.change(it => it.plan.conversion = value)}
    />
    <Field
      label="Losses every 30 days"
      unit="%"
      amount={state.current.plan.losses}
      on.change={state.change(it => it.plan.losses = value)}
    />
    <Field
      label="Thin every"
      unit="days"
      blank="Never"
      amount={state.current.plan.thinning}
      on.change={state.change(it => it.plan.thinning = value)}
    />
    <small class="muted">
      "The conversion is the feed for each kg gained. Leave thinning blank for never."
    </small>
  </Fields>
  <FeedTable rows={state.current.plan.feed_table}/>
  <Fields title="For each kg of feed">
    <Field
      label="Oxygen used"
      unit="g"
      amount={state.current.biology.oxygen}
      on.change={state.change(it => it.biology.oxygen = value)}
    />
    <Field
      label="Ammonia nitrogen made"
      unit="g"
      amount={state.current.biology.ammonia}
      on.change={state.change(it => it.biology.ammonia = value)}
    />
    <Field
      label="Solids made"
      unit="g"
      amount={state.current.biology.solids}
      on.change={state.change(it => it.biology.solids = value)}
    />
  </Fields>
  <Fields title="Water and bacteria">
    <Field
      label="Oxygen at air saturation"
      unit="mg/L"
      amount={state.current.biology.saturation}
      on.change={state.change(it => it.biology.saturation = value)}
    />
    <Field
      label="Oxygen to convert ammonia"
      unit="g/g"
      amount={state.current.biology.bacteria_oxygen}
      on.change={state.change(it => it.biology.bacteria_oxygen = value)}
    />
  </Fields>
  <small class="muted">
    "Fresh water at sea level holds about 10.1 mg/L at 15 °C, 9.1 at 20 °C and 8.3 at 25 °C."
  </small>
}

pub view LimitsForm() {
  <Fields title="In the tanks">
    <Field
      label="Least oxygen"
      unit="mg/L"
      amount={state.current.limits.oxygen}
      on.change={state.change(it => it.limits.oxygen = value)}
    />
    <Field
      label="Most ammonia"
      unit="mg/L"
      amount={state.current.limits.ammonia}
      on.change={state.change(it => it.limits.ammonia = value)}
    />
    <Field
      label="Most solids"
      unit="mg/L"
      amount={state.current.limits.solids}
      on.change={state.change(it => it.limits.solids = value)}
    />
    <Field
      label="Most nitrate"
      unit="mg/L"
      amount={state.current.limits.nitrate}
      on.change={state.change(it => it.limits.nitrate = value)}
    />
    <Field
      label="Highest density"
      unit="kg/m³"
      amount={state.current.limits.density}
      on.change={state.change(it => it.limits.density = value)}
    />
  </Fields>
  <Fields title="Leaving each bacterial filter">
    <Field
      label="Least filter oxygen"
      unit="mg/L"
      amount={state.current.limits.filter_oxygen}
      on.change={state.change(it => it.limits.filter_oxygen = value)}
    />
  </Fields>
  <small class="muted">
    "Ammonia is total ammonia nitrogen, and nitrate is counted as nitrogen too."
  </small>
}

pub view PipesForm() {
  <Fields title="Each pipe between two parts">
    <Field
      label="Bore"
      unit="mm"
      amount={state.current.pipework.bore}
      on.change={state.change(it => it.pipework.bore = value)}
    />
    <Field
      label="Loss factor"
      unit="K"
      amount={state.current.pipework.loss_factor}
      on.change={state.change(it => it.pipework.loss_factor = value)}
    />
  </Fields>
  <small class="muted">
    "A pipe loses K × v² / 2g to friction, so narrow pipes need more fall. K covers the length, the bends and both ends."
  </small>
}
