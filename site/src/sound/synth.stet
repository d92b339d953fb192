// Every sound on the page is worked out here, a sample at a time. Each is something struck: a few
// pure tones that die away, after a puff of noise.
import math { tau }
import random

pub const sample_rate = 44100

// A MIDI note number, in which 60 is middle C.
pub type Pitch = Int where 0 <= it <= 127

// The soft hits are for marks in pencil.
pub type Sound =
  | toe
  | heel
  | knock
  | soft_toe
  | soft_heel
  | soft_knock
  | clock_tick
  | bass(pitch: Pitch)
  | piano(pitch: Pitch)

// That's about 9 dB down, and still well above the clock.
const soft_level = 0.35

// `fade` is how many seconds it takes to fall to about a third.
data Tone { hertz: F64, level: F64, fade: F64 }

// `brightness` goes from 0 for a dull puff to 1 for a hiss.
data Puff { level: F64, fade: F64, brightness: F64 }

data Recipe { tones: List<Tone>, puff: Puff }

fn tone(hertz: F64, level: F64, fade: F64) -> Tone { Tone { hertz, level, fade } }

fn recipe_for(sound: Sound) -> Recipe {
  match sound {
    :toe | :soft_toe => shoe(1.0)
    :heel | :soft_heel => shoe(0.84)
    // The tones in the middle carry the knock on a phone, which can't play the low ones.
    :knock | :soft_knock => Recipe {
      tones: [
        tone(82.0, 0.24, 0.07),
        tone(171.0, 0.2, 0.05),
        tone(318.0, 0.16, 0.035),
        tone(547.0, 0.1, 0.022),
      ],
      puff: Puff { level: 0.35, fade: 0.014, brightness: 0.12 },
    }
    :clock_tick => Recipe {
      tones: [tone(1040.0, 0.035, 0.006)],
      puff: Puff { level: 0.02, fade: 0.002, brightness: 0.5 },
    }
    :bass(pitch) => string(pitch, [0.15, 0.1, 0.06, 0.03, 0.015], 0.22)
    :piano(pitch) => string(pitch, [0.055, 0.03, 0.012, 0.008], 0.2)
  }
}

// A metal plate's tones aren't multiples of each other, which is why it clinks.
fn shoe(pitch: F64) -> Recipe {
  Recipe {
    tones: [
      tone(760.0 * pitch, 0.09, 0.014),
      tone(2130.0 * pitch, 0.13, 0.022),
      tone(3390.0 * pitch, 0.09, 0.03),
      tone(5270.0 * pitch, 0.05, 0.018),
    ],
    puff: Puff { level: 0.25, fade: 0.007, brightness: 0.85 },
  }
}

// A string's tones are multiples of the lowest, and the higher ones fade sooner.
fn string(pitch: Pitch, levels: [F64], fade: F64) -> Recipe {
  hertz = 440.0 * (2.0).pow(F64(pitch - 69) / 12.0)
  Recipe {
    tones: List.filled_by(
      levels.size,
      at => tone(hertz * F64(at + 1), levels[at], fade / F64(at + 1).sqrt()),
    ),
    puff: Puff { level: 0.02, fade: 0.005, brightness: 0.2 },
  }
}

pub fn samples_of(sound: Sound) -> List<F32> {
  recipe = recipe_for(sound)
  level = if sound is :soft_toe | :soft_heel | :soft_knock { soft_level } else { 1.0 }
  longest_fade = recipe.tones.max_by(it => it.fade)?.fade else recipe.puff.fade
  count = (longest_fade * 6.0 * F64(sample_rate)).to_int_clamped(1, 2 * sample_rate)

  var samples = List<F32>(), rng = random.new(1), noise = 0.0
  for at in 0..count {
    time = F64(at) / F64(sample_rate)
    noise += recipe.puff.brightness * (rng.float() * 2.0 - 1.0 - noise)
    var sample = noise * recipe.puff.level * (-time / recipe.puff.fade).exp()
    for it in recipe.tones {
      sample += (tau * it.hertz * time).sin() * it.level * (-time / it.fade).exp()
    }

    samples.push(F32(sample * level))
  }

  samples
}
