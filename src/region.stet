// A part of the space of fills. A piece of the search is a region, and so is a dead end.
import ./grid { Square }
import ./hebrew { Letter }
import ./letter_set { LetterSet }

// Says that a square holds one of these letters.
pub data Limit { square: Square, letters: LetterSet }

// The fills that meet every limit. With no limits, that's all of them.
pub data Region { limits: List<Limit> = [] }

pub spec fn meets(fill: [Letter], limit: Limit) -> Bool {
  limit.letters.has(fill.get(limit.square) else 0)
}

pub spec fn is_in(fill: [Letter], region: Region) -> Bool {
  every limit in region.limits { meets(fill, limit) }
}

// `bounds` has the letters that each square may hold.
pub spec fn is_within(fill: [Letter], bounds: [LetterSet]) -> Bool {
  fill.size == bounds.size and every square in 0..fill.size { bounds[square].has(fill[square]) }
}

pub fn Region.has(self, fill: [Letter]) -> Bool {
  claim result == is_in(fill, self)

  @limits.all(limit => limit.letters.has(fill[limit.square]))
}

// Returns the fills that meet `cut`, and the ones that don't.
pub fn Region.split(self, cut: Limit) -> (Region, Region) {
  // Each of the parent's fills is in exactly one half, and the halves have no others.
  claim every fill: [Letter] {
    is_in(fill, self) == (is_in(fill, result.0) or is_in(fill, result.1))
  }

  claim every fill: [Letter] { not (is_in(fill, result.0) and is_in(fill, result.1)) }

  rest = Limit { square: cut.square, letters: cut.letters.complement() }
  (Region { limits: @limits + [cut] }, Region { limits: @limits + [rest] })
}

// Whether every fill within the bounds is in this region.
pub fn Region.covers(self, bounds: [LetterSet]) -> Bool {
  claim if result {
    every fill: [Letter] {
      if is_within(fill, bounds) { is_in(fill, self) }
    }
  }

  @limits.all(limit => bounds[limit.square].is_within(limit.letters))
}

// If this is false, no fill within the bounds is in this region.
pub fn Region.touches(self, bounds: [LetterSet]) -> Bool {
  @limits.all(limit => bounds[limit.square].overlaps(limit.letters))
}

// Takes the letters that this region leaves out away from the bounds.
pub fn Region.tighten(self, edit bounds: [LetterSet]) {
  claim every fill: [Letter] {
    if is_within(fill, old bounds) and is_in(fill, self) { is_within(fill, bounds) }
  }

  for limit in @limits {
    bounds[limit.square] = bounds[limit.square].intersection(limit.letters)
  }
}
