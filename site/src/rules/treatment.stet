// What one stage does to one substance in the water that passes it.
import ./hydraulics { Flow }

part proofs/treatment

// Concentrations are whole nanograms a liter, so that "settled" can mean exactly unchanged.
pub const per_milligram = 1_000_000

// Nothing is followed past 10,000 mg/L. A substance that gets there counts as never settling.
pub const ceiling = 10_000 * per_milligram

pub type Concentration = Int where 0 <= it <= ceiling
pub type Change = Int where -ceiling <= it <= ceiling
pub type Percent = Int where 0 <= it <= 100

// A stage closes `pull` percent of the gap to `target`, by no more than `most`, and then adds
// `change`. A filter pulls toward zero, an aerator pulls toward saturation, and fish only add or
// use.
pub data Effect {
  pull: Percent = 0,
  target: Concentration = 0,
  most: Concentration = ceiling,
  change: Change = 0,
}

// Of the loop's `flow`, only `through` gets the effect. The rest takes the bypass.
pub data Step { effect: Effect, through: Flow, flow: Flow } where through <= flow and flow >= 1

// The water that reaches a stage, that comes out of it, and that goes on once the bypass has
// merged.
pub data Reading { before: Concentration, inside: Concentration, after: Concentration }

// Mixes `part` measures of `a` with enough of `b` to make `whole`. It rounds up, so that a trace of
// waste is never rounded away.
fn blend(a: Concentration, b: Concentration, part: Flow, whole: Flow) -> Concentration {
  require part <= whole and whole >= 1
  claim min(a, b) <= result <= max(a, b)

  b + ((a - b) * part).ceil_div(whole)
}

fn Effect.on(self, before: Concentration) -> Concentration {
  pulled = blend(@target, before, @pull, 100).clamp(before - @most, before + @most)
  (pulled + @change).clamp(0, ceiling)
}

pub fn Step.pass(self, before: Concentration) -> Reading {
  claim result.before == before

  // What leaves the merge is what the stage and its bypass bring, rounded up to a nanogram a liter.
  spec brought = result.inside * @through + before * (@flow - @through)
  claim brought <= result.after * @flow < brought + @flow

  inside = @effect.on(before)
  Reading { before, inside, after: blend(inside, before, @through, @flow) }
}

// Whether the stage would do more, if it weren't for its daily rating.
pub fn Effect.is_flat_out(self, before: Concentration) -> Bool {
  (blend(@target, before, @pull, 100) - before).abs() > @most
}
