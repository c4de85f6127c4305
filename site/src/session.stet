// The exercise that's being played.
import random
import ./rules/bank
import ./rules/exercise { Exercise }
import ./rules/technique { Technique }

pub var current = deal(:naked_pair)

fn deal(technique: Technique) -> Exercise {
  var rng = random.new(Random.bytes(8).load_le64(0))
  bank.deal(technique, edit rng)
}
