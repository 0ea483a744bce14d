// What becomes of today's stock, from now until harvest.
import ../rules/batch { Forecast }
import ../rules/design { max_fish }
import ../state
import ../state/answers
import ../views/numbers { to_the_gram }
import ../views/wording
import ./growth_chart { GrowthChart }
import ./growth_tables { Months, Thinnings }

pub view Growth() {
  match answers.outlook {
    :unplanned(why) => <p class="empty">{wording.why_unplanned(why)}</p>
    :planned(plan) => {
      <dl class="outcomes">
        <Harvest plan={plan}/>
        <FirstFailure plan={plan}/>
        <LargestBatch plan={plan}/>
      </dl>
      <GrowthChart plan={plan}/>
      if state.current.plan.thinning is not none { <Thinnings plan={plan}/> }
      <Months plan={plan}/>
    }
  }
}

view Harvest(plan: Forecast) {
  (fish, weight) = (plan.harvest().fish, plan.harvest().weight)
  crop = to_the_gram(fish * weight.units).replace(".000", "")
  (lost, thinned) = (plan.days.sum(day => day.lost), plan.days.sum(day => day.thinned))

  <div id="harvest">
    <dt>"Harvest"</dt>
    <dd class="amount">"Day {plan.harvest_day().with_commas()}"</dd>
    <dd>"{fish.with_commas()} fish and {crop}, after {to_the_gram(plan.feed_eaten())} of feed."</dd>
    <dd class="muted">
      "On the way, {lost.with_commas()} lost and {thinned.with_commas()} thinned."
    </dd>
  </div>
}

view FirstFailure(plan: Forecast) {
  <div id="first-failure">
    <dt>"First failing day"</dt>
    if plan.first_failing_day() is some(day) {
      stock = plan.days[day].stock
      <dd class="amount danger">"Day {day.with_commas()}"</dd>
      <dd>{wording.broken_limits(state.current.with_stock(stock))}</dd>
      <dd class="muted">
        "That's with {stock.fish.with_commas()} fish of {stock.weight} kg, fed {stock.feed_rate}%."
      </dd>
    } else {
      <dd class="amount success">"None"</dd>
      <dd>"Every day through harvest meets every limit."</dd>
    }
  </div>
}

view LargestBatch(plan: Forecast) {
  <div id="largest-batch">
    <dt>"Largest batch"</dt>
    if plan.largest_batch is some(fish) {
      <dd class="amount">"{fish.with_commas()} fish"</dd>
      <dd>
        "They'd meet every limit through harvest, without thinning."
        if fish == max_fish { " The page counts no higher." }
      </dd>
      <dd>
        <button class="small" on.click={state.change(it => it.stock.fish = fish)}>
          "Stock {fish.with_commas()} fish"
        </button>
      </dd>
    } else {
      <dd class="amount">"None"</dd>
      <dd>"Not even one fish meets every limit through harvest."</dd>
    }
  </div>
}
