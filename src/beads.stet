// The bead alphabet, and the inner code, which lays symbols sparsely over a watermark.
//
// A symbol takes five beads. Symbol 0 leaves the watermark's five as they are, and each of the
// other 15 changes one of them to one of its three alternatives. So at least four beads in five
// are known to the decoder, which is what lets it follow the drift.
import random
import ./field { Symbol }

pub const kinds = 4
pub const per_symbol = 5

pub type Bead = u8 where it < kinds
pub type Place = Int where 0 <= it < per_symbol

// What the sparse form of a symbol has at one of its places. It's combined with the watermark's
// bead by `^`, so 0 leaves that bead alone.
pub fn mark(symbol: Symbol, place: Place) -> Bead {
  change = Int(symbol) - 3 * place
  if 1 <= change <= 3 { u8(change) } else { 0 }
}

pub proof fn a_symbol_changes_at_most_one_bead(symbol: Symbol, a: Place, b: Place) {
  claim if mark(symbol, a) != 0 and mark(symbol, b) != 0 { a == b }
}

pub proof fn different_symbols_have_different_marks(a: Symbol, b: Symbol) {
  claim if every place in 0..per_symbol { mark(a, place) == mark(b, place) } { a == b }
}

// The inverse of `mark`: the symbol that makes this change at this place.
pub fn marking_symbol(place: Place, change: Bead) -> Symbol {
  require change != 0
  claim mark(result, place) == change

  u8(3 * place) + change
}

pub fn watermark(symbol_count: Size, edit rng: random.Rng) -> List<Bead> {
  claim result.size == symbol_count * per_symbol

  List.filled_by(symbol_count * per_symbol, _ => u8(rng.below(kinds)))
}

// Where each symbol has its mark, and what that is.
const only_marks: List<(Place, Bead)> = List.filled_by(16, symbol => {
  place = Place(max(symbol - 1, 0) / 3)
  (place, mark(u8(symbol), place))
})

// Whether each of a strand's beads is the watermark's, with its symbol's mark.
pub spec fn is_laid(strand: [Bead], symbols: [Symbol], watermark: [Bead]) -> Bool {
  strand.size == symbols.size * per_symbol
    and strand.size == watermark.size
    and every at, bead in strand {
      bead == watermark[at] ^ mark(symbols[at / per_symbol], at % per_symbol)
    }
}

pub fn lay(symbols: [Symbol], watermark: [Bead]) -> List<Bead> {
  require watermark.size == symbols.size * per_symbol
  claim is_laid(result, symbols, watermark)

  var strand = copy watermark
  for i, symbol in symbols {
    invariant every at, bead in strand {
      bead
        == if at < per_symbol * i {
          watermark[at] ^ mark(symbols[at / per_symbol], at % per_symbol)
        } else {
          watermark[at]
        }
    }

    (place, change) = only_marks[symbol]
    strand[per_symbol * i + place] ^= change
  }

  strand
}

// The inverse of `lay`. Returns none if no symbols would give just these beads.
pub fn lift(strand: [Bead], watermark: [Bead]) -> List<Symbol>? {
  require watermark.size % per_symbol == 0
  claim if result is some(symbols) { is_laid(strand, symbols, watermark) }
  claim every symbols: List<Symbol> {
    if is_laid(strand, symbols, watermark) { result == symbols }
  }

  if strand.size != watermark.size { return none }
  var found = List<Symbol>()
  for i in 0..strand.size / per_symbol {
    invariant every symbols: List<Symbol> {
      if is_laid(strand, symbols, watermark) { found == symbols[..i] }
    }

    first = per_symbol * i
    found.push(try lift_symbol(strand[first..][..per_symbol], watermark[first..][..per_symbol]))
  }

  found
}

fn lift_symbol(seen: [Bead], under: [Bead]) -> Symbol? {
  require seen.size == per_symbol, under.size == per_symbol
  claim every symbol: Symbol {
    (result == symbol)
      == every place in 0..per_symbol { seen[place] == under[place] ^ mark(symbol, place) }
  }

  var found: Symbol = 0
  for place in 0..per_symbol {
    if seen[place] == under[place] { continue }
    if found != 0 { return none }
    found = marking_symbol(place, seen[place] ^ under[place])
  }

  found
}

pub fn to_letter(bead: Bead) -> u8 { 'A' + bead }

// Returns none if any of them isn't a bead's letter.
pub simd fn from_letters(letters: [u8]) -> List<Bead>? {
  claim (result is not none) == every letter in letters { letter is 'A'..='D' }
  claim if result is some(strand) {
    strand.size == letters.size
      and every i in 0..letters.size { to_letter(strand[i]) == letters[i] }
  }

  var highest = u8(0)
  for letter in letters { highest = max(highest, letter -% 'A') }
  if highest >= kinds { return none }
  letters.map(letter => Bead((letter -% 'A') & 3))
}
