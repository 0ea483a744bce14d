// Feeding less never makes the water worse, and a filter's steps follow the ammonia that it
// removes.
part of water

pub spec fn is_lighter(light: Load, heavy: Load) -> Bool {
  light.flow == heavy.flow and light.feed <= heavy.feed
}

spec fn is_milder(mild: Step, harsh: Step, substance: Substance) -> Bool {
  if substance == :oxygen {
    adds_no_more(harsh, mild) and is_bounded(mild)
  } else {
    adds_no_more(mild, harsh)
  }
}

proof fn less_is_added(light: Feed, heavy: Feed, grams: Grams, flow: Flow) {
  require light <= heavy and flow >= 1
  claim added_by(light * grams, flow) <= added_by(heavy * grams, flow)
}

// With less feed and less for the bacteria to do, a part adds less waste and uses less oxygen.
proof fn step_is_milder(
  part: Part,
  substance: Substance,
  biology: Biology,
  light: Load,
  heavy: Load,
  less: Concentration,
  more: Concentration,
) {
  require is_lighter(light, heavy) and less <= more

  spec mild = step_of(part, substance, biology, light, less)
  spec harsh = step_of(part, substance, biology, heavy, more)
  claim is_milder(mild, harsh, substance)

  if part.is_on {
    through = intake_of(part).share_of(light.flow)
    less_is_added(light.feed, heavy.feed, biology.oxygen, through)
    less_is_added(light.feed, heavy.feed, biology.ammonia, through)
    less_is_added(light.feed, heavy.feed, biology.solids, through)
  }
}

proof fn less_is_nitrified(design: Design, light: Load, heavy: Load) {
  require is_lighter(light, heavy)
  claim every at in 0..design.parts.size {
    nitrified_by_each(design, light)[at] <= nitrified_by_each(design, heavy)[at]
  }

  (mild, harsh) = (ammonia_steps(design, light), ammonia_steps(design, heavy))
  prove harsh == steps_for(design, heavy, :ammonia)
  prove every at in 0..mild.size { adds_no_more(mild[at], harsh[at]) } by {
    step_is_milder(design.parts[at], :ammonia, design.biology, light, heavy, 0, 0)
  }

  settles_in_order(mild, harsh)
  prove settle(harsh) is none or settle(mild) is not none
  prove every at in 0..design.parts.size {
    nitrified_by_each(design, light)[at] <= nitrified_by_each(design, heavy)[at]
  } by {
    pass_narrows(harsh[at], resting(mild, at).before, resting(harsh, at).before)
    pass_narrows(harsh[at], resting(mild, at).before, ceiling)
    prove if design.parts[at].model.kind == :biofilter { mild[at] == harsh[at] }
  }
}

// If the water settles, then it settles with less feed too, with no less oxygen and no more waste.
pub proof fn less_feed_is_no_worse(design: Design, light: Load, heavy: Load, substance: Substance) {
  require is_lighter(light, heavy)
  claim if settled(design, heavy, substance) is some(worse) {
    settled(design, light, substance) is some(better) and every at in 0..design.parts.size {
      if substance == :oxygen {
        better[at].inside >= worse[at].inside
      } else {
        better[at].inside <= worse[at].inside
      }
    }
  }

  less_is_nitrified(design, light, heavy)
  (less, more) = (nitrified_by_each(design, light), nitrified_by_each(design, heavy))
  (mild, harsh) = (steps_for(design, light, substance), steps_for(design, heavy, substance))
  prove every at in 0..mild.size { is_milder(mild[at], harsh[at], substance) } by {
    step_is_milder(design.parts[at], substance, design.biology, light, heavy, less[at], more[at])

    // Ammonia and solids are worked out with nothing nitrified.
    step_is_milder(design.parts[at], substance, design.biology, light, heavy, 0, 0)
  }

  if substance == :oxygen {
    settles_in_order(harsh, mild)
    settles_under(mild)
  } else {
    settles_in_order(mild, harsh)
  }
}

pub proof fn filter_follows_ammonia(design: Design, load: Load, at: Size, removed: Concentration) {
  require at < design.parts.size and design.parts[at].model.kind == :biofilter
  require design.parts[at].is_on
  require settled(design, load, :ammonia) is some(ammonia)
    and removed == ammonia[at].before - ammonia[at].inside
  claim steps_for(design, load, :nitrate)[at].effect == Effect { change: removed }

  spec oxygen = steps_for(design, load, :oxygen)[at].effect
  claim oxygen.pull == design.parts[at].figures.aeration and oxygen.most == ceiling
  claim oxygen.target == design.biology.saturation.units * 100_000
  claim oxygen.change == -ceiling
    or -oxygen.change * 100 >= removed * design.biology.bacteria_oxygen.units

  prove ammonia_steps(design, load) == steps_for(design, load, :ammonia)
  prove nitrified_by_each(design, load)[at] == removed
}
