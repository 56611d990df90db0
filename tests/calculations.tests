// Small calculations for the model and the package to work on, with a flaw in each ported stage.
import random

pub type Formula = sum | difference | product | remainder | not_negative
pub type Flaw = sound | plus(Small) | minus(Small) | wrong_if_odd | stops_if_odd
pub type Gauge = plain | lopsided | coarse | nan_if_far | nan_if_large | never_zero
pub type Small = Int where 0 <= it <= 3

// Each pick chooses one of the earlier stages as an input.
pub data Step { picks: Picks, formula: Formula, flaw: Flaw, gauge: Gauge, tolerance: Small }
pub type Picks = List<u8> where it.size <= 3
pub type Steps = List<Step> where 1 <= it.size <= 7

pub fn all_stages(steps: [Step]) -> List<Int> { List.filled_by(steps.size, stage => stage) }

pub fn inputs_of(steps: [Step], stage: Int) -> List<Int> {
  if stage == 0 { [] } else { steps[stage].picks.map(pick => Int(pick) % stage) }
}

pub fn compute(step: Step, is_trusted: Bool, numbers: [Int]) -> Int? {
  exact = match step.formula {
    :sum => numbers.sum() + 2
    :difference => 2 * (numbers.first() else 0) - numbers.sum()
    :product => numbers.sum() * 5
    :remainder => numbers.sum() % 3
    :not_negative => if numbers.sum() < 0 { return none } else { numbers.sum() }
  }

  if is_trusted { return exact }
  is_odd = numbers.sum() % 2 != 0
  match step.flaw {
    :sound => exact
    :plus(bias) => exact + bias
    :minus(bias) => exact - bias
    :wrong_if_odd => if is_odd { exact + 7 } else { exact }
    :stops_if_odd => if is_odd { none } else { exact }
  }
}

pub fn gauged(gauge: Gauge, expected: Int, actual: Int) -> F64 {
  gap = F64((expected - actual).abs())
  match gauge {
    :plain => gap
    :lopsided => if actual < expected { gap / 2.0 } else { gap }
    :coarse => F64((expected / 2 - actual / 2).abs())
    :nan_if_far => if gap > 5.0 { F64.nan() } else { gap }
    :nan_if_large => if max(expected, actual) > 12 { F64.nan() } else { gap }
    :never_zero => max(gap, 1.0)
  }
}

pub fn random_step(edit rng: random.Rng) -> Step {
  bias = rng.below(4)
  flaws: List<Flaw> = [:sound, :plus(bias), :plus(1), :minus(bias), :wrong_if_odd, :stops_if_odd]
  Step {
    picks: rng.bytes(rng.below(4)),
    formula: Formula.all[rng.below(Formula.all.size)],
    flaw: flaws[rng.below(flaws.size)],
    gauge: Gauge.all[rng.below(Gauge.all.size)],
    tolerance: rng.below(4),
  }
}

// A step of a chain in which errors often cancel. Few of random_step's do.
pub fn drifting_step(stage: Int, edit rng: random.Rng) -> Step {
  picks: Picks = [u8(max(stage - 1, 0))]
  bias = rng.below(4)
  flaw: Flaw = if rng.below(2) == 0 { :plus(bias) } else { :minus(bias) }
  Step { picks, formula: :sum, flaw, gauge: :plain, tolerance: 1 + rng.below(2) }
}

pub type Biases = List<Small> where 1 <= it.size <= 6

// Each stage adds its bias to the result of the one before.
pub fn chain_of(biases: Biases, tolerance: Small) -> List<Step> {
  List.filled_by(biases.size, at => {
    picks: Picks = [u8(max(at - 1, 0))]
    Step { picks, formula: :sum, flaw: :plus(biases[at]), gauge: :plain, tolerance }
  })
}
