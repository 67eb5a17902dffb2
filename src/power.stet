// The chip's power supply, which can be set to fail partway through a write or an erase.
import random
import ./bits { is_between }

pub data PowerCut {}

// A failing supply lasts for so many bit flips. The generator picks which bits of the interrupted
// operation are among them, since a real chip flips its cells in no particular order.
pub type Power = steady | failing(flips_left: Size, rng: random.Rng)

pub fn Power.cut_after(flips: Size, seed: Int) -> Power { :failing(flips, random.new(seed)) }

pub fn Power.is_off(self) -> Bool { self is :failing(0, _) }

// Flips the bits of `from` toward `to` for as long as the power lasts, and returns how far they
// got.
pub fn Power.drive(edit self, from: [u8], to: [u8]) -> List<u8> {
  require from.size == to.size
  claim result.size == from.size
  claim every i in 0..from.size { is_between(from[i], result[i], to[i]) }
  claim if old self is :steady { self is :steady and result == to }

  var reached = copy to
  if edit self is :failing(flips_left, rng) {
    var undecided = 0
    for i in 0..from.size { undecided += (from[i] ^ to[i]).count_ones() }

    for i in 0..from.size {
      changing = from[i] ^ to[i]
      reached[i] = from[i] ^ (changing & pick(changing, edit undecided, edit flips_left, edit rng))
    }
  }

  reached
}

// Picks which of one byte's changing bits get flipped. Every undecided bit of the operation has the
// same chance, and exactly `flips_left` of them are picked, if there are that many.
fn pick(changing: u8, edit undecided: Int, edit flips_left: Size, edit rng: random.Rng) -> u8 {
  var picked = u8(0)
  for bit in 0..8 {
    if (changing >> bit) & 1 == 0 { continue }
    if rng.below(undecided) < flips_left {
      picked |= u8(1) << bit
      flips_left -= 1
    }

    undecided -= 1
  }

  picked
}
