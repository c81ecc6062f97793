// Made-up tubes for the tests.
import ./tubes { Recipe, Tube, TubeWeight }

pub const serum: Recipe = Recipe { rpm: 3000, seconds: 600 }
pub const plasma: Recipe = Recipe { rpm: 1500, seconds: 900 }

// Routine tubes of one recipe, named t0, t1 and so on.
pub fn tubes_weighing(weights: [TubeWeight]) -> List<Tube> {
  List.filled_by(weights.size, i => Tube {
    id: "t{i}",
    weight: weights[i],
    recipe: serum,
    urgency: :routine,
  })
}
