// The scales that a plate may state, and which of them it takes.
import ./sheet { Paper }

// A share of life size, which is one of 1, ¾, ½, ⅓, ¼ and so on.
pub data Fraction { parts: Int, of: Int } where (parts == 1 and of >= 1) or (parts == 3 and of == 4)

pub const whole = Fraction { parts: 1, of: 1 }

// The largest scale at which a plate's figures fit, where life size is a `million`.
pub type Limit = Int where it >= 1
pub const million = 1_000_000

spec fn fits(fraction: Fraction, limit: Int) -> Bool {
  fraction.parts * 1_000_000 <= limit * fraction.of
}

pub fn largest_within(limit: Limit) -> Fraction {
  claim fits(result, limit)
  claim every other: Fraction {
    if fits(other, limit) { other.parts * result.of <= result.parts * other.of }
  }

  // However much room there is, nothing is enlarged.
  claim (result == whole) == (limit >= 1_000_000)

  if limit >= million { return whole }
  if limit >= million * 3 / 4 { return Fraction { parts: 3, of: 4 } }
  Fraction { parts: 1, of: million.ceil_div(limit) }
}

pub fn Fraction.share(self) -> F64 { F64(@parts) / F64(@of) }

pub fn smallest(papers: [Paper]) -> Paper? {
  claim (result is none) == papers.is_empty()
  claim if result is some(found) {
    papers.has(found) and every other in papers {
      found.short_side * found.long_side <= other.short_side * other.long_side
    }
  }

  papers.min_by(paper => paper.short_side * paper.long_side)
}
