// What waits at the bottom. It's a story with no way to lose, which each step turns a page of.
import ./rules/phase { Phase }

pub data Beat { phase: Phase, words: Text }

const beats: List<Beat> = [
  Beat {
    phase: :waning_gibbous,
    words: "At the bottom is a black tarn, and in it is the moon's reflection. Nobody told it. "
      + "It has been waiting here all night, under nothing.",
  },
  Beat { phase: :waning_crescent, words: "The cheese has stopped running. You give it a push." },
  Beat {
    phase: :new_moon,
    words: "Everyone who ever got this far is here. Each of them meant to carry it back up, "
      + "and stopped for just a moment to look at it.",
  },
  Beat { phase: :waxing_crescent, words: "Your feet feel heavy. You keep them moving." },
  Beat { phase: :waxing_gibbous, words: "One more, and it will be right over its reflection." },
  Beat {
    phase: :full,
    words: "A reflection has to be of something, so up goes the moon. The chasers step out of the "
      + "rock, and one asks who won. Far above, the village is already eyeing the sun.",
  },
]

// How far the cheese has been pushed since the player came to the bottom.
pub var pushes = 0

pub live beat = beats[@pushes]
pub live has_risen = @pushes == beats.size - 1

pub fn begin() { @pushes = 0 }
pub fn push(steps: Int) { @pushes = (@pushes + steps).clamp(0, beats.size - 1) }
