// Trains for the other modules' tests.
import random
import ./train { Carriage, Train }

pub fn train_of(carriages: [Carriage]) -> Train {
  Train(carriages) catch e { panic("a sample was refused: {e}") }
}

// Each carriage faces backward with this probability. Hurdles are commonest when it's low.
pub fn random_train(seed: Int, size: Size, backward: F64) -> Train {
  var rng = random.new(seed), carriages = List.filled_by(size, at => Carriage(at + 1))
  rng.shuffle(edit carriages)
  train_of(carriages.map(carriage => if rng.chance(backward) { -carriage } else { carriage }))
}
