// What the held notes sound like just now.
import ./arm { energy }
import ./holds { ArmIndex, Holds, arm_count }
import ./squid { Squid }
import ./synth { Tone, has_each_note_and_arm_once }
import ./tuning { Tuning }
import ./wave

// Whether this is the tone of the note that owns the arm.
spec fn is_tone_of(tone: Tone, held: Holds, tuned: Tuning, animal: Squid, index: ArmIndex) -> Bool {
  held.owners[index] == some(tone.note)
    and tone.arm == index
    and tone.turn == held.turns[index]
    and identical(tone.pitch, tuned.pitch(tone.note, held.nudges[index]))
    and identical(tone.wave, wave.of(animal.arms[index].outline()))
}

pub fn of(held: Holds, tuned: Tuning, animal: Squid) -> List<Tone> {
  // Each held note has just one tone, which has its own pitch and its arm's wave, and there are no
  // others.
  claim has_each_note_and_arm_once(result)
  claim every index in 0..arm_count {
    held.owners[index] is none
      or (any tone in result { is_tone_of(tone, held, tuned, animal, index) })
  }

  claim every tone in result {
    any index in 0..arm_count { is_tone_of(tone, held, tuned, animal, index) }
  }

  // A note on a still arm gets no sound from anywhere, whatever the other arms are doing.
  claim every tone in result {
    every index in 0..arm_count {
      if held.owners[index] == some(tone.note) and energy(animal.arms[index]) == 0 {
        every level in tone.wave { level == 0.0 }
      }
    }
  }

  var tones = List<Tone>()
  for index, owner in held.owners {
    invariant every tone in tones {
      any earlier in 0..index { is_tone_of(tone, held, tuned, animal, earlier) }
    }

    note = owner else continue
    pitch = tuned.pitch(note, held.nudges[index])
    tones.push(Tone {
      note,
      arm: index,
      turn: held.turns[index],
      pitch,
      wave: wave.of(animal.arms[index].outline()),
    })
  }

  tones
}
