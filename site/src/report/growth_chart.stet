// Charts of each day's feed and density against their limits. They stretch to any width, so their
// words are kept outside the drawing.
import ../rules/batch { Forecast }
import ../rules/standing { density_standing }
import ../state
import ../views/numbers { density, to_the_gram, trimmed }

// A day is one unit wide. The highest figure is drawn this high, with a little room above.
const tallest = 400
const height = 440

const most_ticks = 6

// Days in a row.
data Spell { first: Int, last: Int }

fn spells_where<T>(days: [T], test: fn(T) -> Bool) -> List<Spell> {
  var spells = List<Spell>()
  for day, it in days {
    if not test(it) { continue }
    if spells.last()?.last == day - 1 {
      spells[spells.size - 1].last = day
    } else {
      spells.push(Spell { first: day, last: day })
    }
  }

  spells
}

fn Spell.text(self) -> Text {
  if @first == @last {
    @first.with_commas()
  } else {
    "{@first.with_commas()} to {@last.with_commas()}"
  }
}

pub view GrowthChart(plan: Forecast) {
  design = state.current
  spells = spells_where(plan.days, day => not day.is_safe)
  feeds = plan.days.map(day => Int(day.feed()))
  densities = plan.days.map(day => density_standing(design, day.stock))
  densest = densities.max_by(it => it.amount) else panic("there's a day 0")

  <div class="plots">
    <Plot
      id="feed-chart"
      title="Daily feed, up to {to_the_gram(feeds.max() else 0)}"
      amounts={feeds}
      unit="kg"
      places={3}
      bound={plan.feed_cap}
      bound_title={plan.feed_cap.map(cap => "Feed cap, {to_the_gram(cap)}") else "No feed cap"}
    />
    <Plot
      id="density-chart"
      title="Density, up to {density(densest)}"
      amounts={densities.map(it => it.amount)}
      unit="kg/m³"
      places={6}
      bound={densest.bound}
      bound_title="Your limit, {design.limits.density} kg/m³"
    />
  </div>
  if not spells.is_empty() {
    <p class="failing-days">"Failing days: {spells.map(spell => spell.text()).join(", ")}"</p>
  }
}

// The amounts and the bound count the unit to this many decimal places.
view Plot(
  id: HtmlName,
  title: Str,
  amounts: [Int],
  unit: Str,
  places: Size,
  bound: Int?,
  bound_title: Str,
) {
  days = amounts.size
  full_scale = max(amounts.max() else 1, bound else 0)
  marks = marks_up_to(full_scale)
  rules = marks.map(mark => "M0 {-mark * tallest / full_scale} H{days}")
  over = spells_where(amounts, amount => bound is some(most) and amount > most)
  bands = over.map(spell => "M{spell.first} 0 V-{height} H{spell.last + 1} V0 Z")

  <figure id={id} class="plot">
    <figcaption>
      <span class="amounts-key">{title}</span>
      <span class.bound-key={bound is not none}>{bound_title}</span>
    </figcaption>
    <div class="scale muted" aria-hidden="true">
      for mark in marks {
        <small style.bottom="{F64(mark * tallest / full_scale) * 100.0 / F64(height)}%">
          "{trimmed(mark, places)} {unit}"
        </small>
      }
    </div>
    <svg viewBox="0 -{height} {days} {height}" preserveAspectRatio="none" aria-hidden="true">
      <path class="rules" d={rules.join(" ")}/>
      <path class="failing" d={bands.join(" ")}/>
      if bound is some(limit) {
        <path class="bound" d="M0 {-limit * tallest / full_scale} H{days}"/>
      }
      <path class="amounts" d={steps(amounts.map(amount => amount * tallest / full_scale))}/>
    </svg>
    <div class="axis muted" aria-hidden="true">
      for day in ticks(days) {
        <small style.left="{(F64(day) + 0.5) * 100.0 / F64(days)}%">
          if day == 0 { "Day 0" } else { {day.with_commas()} }
        </small>
      }
    </div>
  </figure>
}

// The line is level across each day, and only turns where its height changes.
fn steps(heights: [Int]) -> Text {
  var path = "M0 {-heights[0]}"
  for day in 1..heights.size {
    if heights[day] != heights[day - 1] { path += " H{day} V{-heights[day]}" }
  }

  "{path} H{heights.size}"
}

fn ticks(days: Size) -> List<Int> {
  step = [1, 2, 5, 10, 30, 60, 90, 180, 365].first_where(it => it * most_ticks >= days) else 730
  List.filled_by(days.ceil_div(step), at => at * step)
}

expect ticks(2) == [0, 1] and ticks(72) == [0, 30, 60]
expect ticks(3651) == [0, 730, 1460, 2190, 2920, 3650]

// Round amounts for the scale up the side, from zero.
fn marks_up_to(highest: Int) -> List<Int> {
  var power = 1
  loop {
    for step in [power, power * 2, power * 5] {
      if highest / step < most_ticks { return List.filled_by(highest / step + 1, at => at * step) }
    }

    power *= 10
  }
}

expect marks_up_to(1) == [0, 1] and marks_up_to(6) == [0, 2, 4, 6]
expect marks_up_to(119) == [0, 20, 40, 60, 80, 100] and marks_up_to(120) == [0, 50, 100]
