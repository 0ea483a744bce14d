// The verdict and the main figures, above the drawing.
import icons { Icon }
import ../rules/batch { Forecast }
import ../rules/capacity { Verdict }
import ../rules/design { max_fish }
import ../rules/limits { room_for }
import ../state
import ../state/answers
import ../state/part_edits
import ./numbers { decimal, kilograms, to_the_gram }
import ./wording

pub view Summary() {
  <dl class="summary">
    <Capacity/>
    <FeedCap/>
    <Culprit/>
    <Circulation/>
  </dl>
}

view Figure(id: HtmlName, title: Str, amount: Str, note: Str) {
  <div id={id}><dt>{title}</dt><dd class="amount">{amount}</dd><dd class="muted">{note}</dd></div>
}

view Capacity() {
  stocked = "You have {state.current.stock.fish.with_commas()}."
  (amount, note) = match answers.most_fish {
    none => ("None", "Not even one fish meets every limit.")
    some(fish) if fish == max_fish =>
      ("{fish.with_commas()} fish", "The page counts no higher. {stocked}")
    some(fish) if fish == room_for(state.current) =>
      ("{fish.with_commas()} fish", "Set by tank space. {stocked}")
    some(fish) => ("{fish.with_commas()} fish", "Set by the feed cap. {stocked}")
  }

  <Figure id="capacity" title="Capacity" amount={amount} note={note}/>
}

view FeedCap() {
  stock = state.current.stock
  eaten = stock.feed_for(stock.fish)
  cap = answers.bottleneck?.feed
  amount = match cap {
    some(grams) => "{kilograms(grams)} a day"
    none if answers.load is none => "0 g a day"
    none => "No cap"
  }

  // Rounding mustn't hide that the fish eat more than the cap.
  is_just_over = cap is some(most) and eaten > most and kilograms(eaten) == kilograms(most)
  fed = if is_just_over { to_the_gram(eaten) } else { kilograms(eaten) }

  <Figure id="feed-cap" title="Feed cap" amount={amount} note="Your fish eat {fed} a day."/>
}

view Culprit() {
  (name, note) = match answers.bottleneck {
    some(found) => (
      wording.culprit(state.current, found.cause),
      "The {found.limit.title.lower_ascii()} limit goes first. {wording.reason(found.cause)}",
    )
    none if answers.load is none => ("No flow", "The water has to go round first.")
    none => ("Nothing", "No amount of feed breaks a limit.")
  }

  <Figure id="culprit" title="Feeding is capped by" amount={name} note={note}/>
}

view Circulation() {
  if answers.load is some(load) {
    minutes = F64(state.current.tank_liters()) * 60.0 / F64(load.flow * 100)
    note = "The tanks turn over every {minutes.to_fixed(0)} min."
    <Figure id="flow" title="Flow" amount="{decimal(load.flow, 1)} m³/h" note={note}/>
  } else {
    <Figure id="flow" title="Flow" amount="Stopped" note="The red pipes show where."/>
  }
}

table headline(verdict: Verdict) -> Str {
  :stopped    => "Failing: the water doesn't go round"
  :unsettled  => "Failing: the loop can't settle"
  :over_limit => "Failing: the loop settles outside your limits"
  :sound      => "The loop settles within every limit"
}

pub view Status() {
  <div class="verdict" class.failing={answers.outcome != :sound} role="status">
    <Icon name={if answers.outcome == :sound { icons.circle_check } else { icons.triangle_alert }}/>
    <div>
      <strong>{headline(answers.outcome)}</strong>
      if answers.outcome == :sound and answers.most_fish is some(most) {
        spare = most - state.current.stock.fish
        <p>
          <span>
            if spare > 0 {
              "It could take {spare.with_commas()} more fish."
            } else {
              "It's stocked to capacity."
            }
          </span>
          if answers.outlook is :planned(plan) { <Ahead plan={plan}/> }
        </p>
      }
      <ul>
        for at, problem in wording.problems(state.current) key at { <li>{problem}</li> }
      </ul>
    </div>
    if answers.outcome == :stopped {
      <button class="small" on.click={part_edits.set_levels()}>"Mend the levels"</button>
    }
  </div>
}

// What the plan has in store for a loop that's sound today.
view Ahead(plan: Forecast) {
  if plan.first_thinning() is some(day) {
    fish = plan.days[day].thinned
    " "
    <span class="thinned">
      "The plan's first thinning takes {fish.with_commas()} fish on day {day.with_commas()}."
    </span>
  }
  if plan.first_failing_day() is some(day) {
    " "
    <span class="outgrown">"As the fish grow, day {day.with_commas()} is the first to fail."</span>
  }
}
