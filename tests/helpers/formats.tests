// Writes and reads a save in either format, and damages one.
import bytes { Bytes }
import fdr { Series }
import json { Json }
import random

pub type Format = json | bytes

pub fn Format.write<T: Json + Bytes<bytes.Anywhere>>(self, value: T) -> List<u8> {
  match self {
    :json => json.encode(value).into_bytes()
    :bytes => bytes.encode(value)
  }
}

pub fn Format.read(self, saved: [u8]) -> Series? {
  match self {
    :json => json.try_decode<Series>(try saved.utf8())
    :bytes => bytes.try_decode<Series>(saved)
  }
}

// Saves a series and reads it back, as a program that's restarted does.
pub fn Format.restart(self, series: Series) -> Series {
  @read(@write(series)) else panic("an undamaged save was refused")
}

// Checks each save that differs from this one by a single bit.
pub fn each_bit_flipped(take saved: List<u8>, check: fn([u8])) {
  for at in 0..saved.size {
    for bit in 0..8 {
      saved[at] ^= 1 << bit
      check(saved)
      saved[at] ^= 1 << bit
    }
  }
}

type Damage = flip | digit | overwrite | cut | repeat

fn Damage.apply(self, edit saved: List<u8>, edit rng: random.Rng) {
  if saved.is_empty() { return }
  at = rng.below(saved.size)
  end = min(at + 1 + rng.below(40), saved.size)
  match self {
    :flip => saved[at] ^= 1 << rng.below(8)
    :digit => saved[at] = '0' + u8(rng.below(10))
    :overwrite => for place in at..end { saved[place] = u8(rng.below(256)) }
    :cut => saved.remove_range(at, end)
    :repeat => saved = concat([saved[..end], saved[at..]])
  }
}

// Damages a save in up to three places.
pub fn damaged_at_random(take saved: List<u8>, edit rng: random.Rng) -> List<u8> {
  for _ in 0..=rng.below(3) {
    Damage.all[rng.below(Damage.all.size)].apply(edit saved, edit rng)
  }

  saved
}
