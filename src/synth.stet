// Turns the melody into sound. A sample depends only on its note and its time, so each sector can
// be made by itself.
import math { tau }
import ./melody { Note, Pitch }
import ./sector { audio_size }
import ./timeline { SectorNumber, sample_rate, samples_per_sector }

// How loud each harmonic is. They add up to less than a sample can hold.
const harmonics = [14_000.0, 6_000.0, 3_500.0, 1_500.0]

const wave_bits = 12
const wave_size = 1 << wave_bits

// One cycle with the first harmonic, one with the first two, and so on. A high note leaves out
// those above half the sample rate, which would sound as wrong notes.
const waves: List<List<i16>> = List.filled_by(harmonics.size, at => cycle(harmonics[..at + 1]))

// A note's level rises quickly, sinks to half, and falls to nothing by its end so as not to click.
const level_bits = 14
const full_level = 1 << level_bits
const rise_per_sample = 128
const fall_per_sample = 16

fn cycle(levels: [F64]) -> List<i16> {
  List.filled_by(wave_size, at => {
    var sum = 0.0
    for index, level in levels {
      sum += level * (tau * F64((index + 1) * at) / F64(wave_size)).sin()
    }

    i16(sum.round().to_int() else panic("a sum of sines is finite"))
  })
}

// Returns one sector's samples. The notes are in order, and don't overlap.
pub fn render(notes: [Note], number: SectorNumber) -> [u8; audio_size] {
  from = number * samples_per_sector
  to = from + samples_per_sector
  var audio = [u8(0); audio_size]
  for note in notes[notes.partition_point(note => note.end <= from)..] {
    if note.start >= to { break }
    step = phase_step(note.pitch)
    wave = waves[min((1 << 31) / step, waves.size) - 1][..wave_size]
    for now in max(note.start, from)..min(note.end, to) {
      age = now - note.start
      phase = u32.wrap(age * step)
      sample = (Int(wave[phase >> (32 - wave_bits)]) * level(age, note.end - 1 - now)) >> level_bits
      audio.store_le16(2 * (now - from), u16.wrap(i16(sample)))
    }
  }

  audio
}

// How far each sample moves through a cycle, which is 2^32 long. Pitch 57 is A4, at 440 Hz.
fn phase_step(pitch: Pitch) -> Int {
  hertz = 440.0 * F64(2).pow(F64(pitch - 57) / 12.0)
  (hertz * F64(1 << 32) / F64(sample_rate)).round().to_int() else panic("a pitch is finite")
}

fn level(age: Int, left: Int) -> Int {
  held = max(full_level - age, full_level / 2)
  min(held, min(age * rise_per_sample, left * fall_per_sample))
}
