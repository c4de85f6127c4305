// Deals the next exercise, from the drill if there is one and otherwise from the mix.
import random
import ./rules/bank
import ./rules/exercise { Exercise }
import ./rules/technique { Technique }
import ./saved_progress

pub fn deal(drilled: Technique?) -> Exercise {
  claim before bank.deal(technique, _) {
    if drilled is none {
      last saved_progress.draw_technique returned drawn and technique == drawn
    } else {
      drilled == technique
    }
  }

  claim last bank.deal returned dealt and result == dealt

  var rng = random.new(Random.bytes(8).load_le64(0))
  bank.deal(drilled else saved_progress.draw_technique(), edit rng)
}

// Whether an exercise that's dealt now has its technique named from the start.
pub fn gives_free_hint(drilled: Technique?) -> Bool {
  drilled is not none or saved_progress.is_newcomer
}
