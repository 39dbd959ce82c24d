// The simulated pore, which reads a strand one bead at a time.
import random
import ./beads { Bead }

pub type Rate = F64 where 0.0 <= it <= 1.0, "has to be from 0 to 1"

pub data Pore {
  drop: Rate,  // The chance that a bead is skipped.
  // The chance that the pore stutters on a bead that it didn't skip, reading it twice.
  insert: Rate,
  misread: Rate,  // The chance that a reading gives one of the three other beads, each as likely.
}

pub fn Pore.uniform(noise: Rate) -> Pore { Pore { drop: noise, insert: noise, misread: noise } }

pub fn Pore.read(self, strand: [Bead], edit rng: random.Rng) -> List<Bead> {
  var seen = List<Bead>()
  for bead in strand {
    if rng.chance(@drop) { continue }
    seen.push(@sense(bead, edit rng))
    if rng.chance(@insert) { seen.push(@sense(bead, edit rng)) }
  }

  seen
}

// No pore gives more than two readings of a bead.
pub fn longest_read(strand_size: Size) -> Int { 2 * strand_size }

// The mean length of a strand's reads, to the nearest bead.
pub fn Pore.expected_length(self, strand_size: Size) -> Int {
  claim never panics

  mean = F64(strand_size) * (1.0 - @drop) * (1.0 + @insert)
  mean.round().to_int() else panic("a read is at most twice as long as its strand")
}

fn Pore.sense(self, bead: Bead, edit rng: random.Rng) -> Bead {
  if rng.chance(@misread) { bead ^ u8(rng.between(1, beads.kinds - 1)) } else { bead }
}

// Whether the pore misses the whole of the strand at this index of a tube. A read is drawn from the
// stream of its index, so this takes those below 0, and leaves every read as it would have been.
pub fn misses(lose: Rate, index: Size, seed: u64) -> Bool {
  var rng = random.stream(seed, -1 - index)
  rng.chance(lose)
}

pub Pore is Shown {
  fn text(self) -> Text { "insert {@insert}, drop {@drop} and misread {@misread}" }
}
