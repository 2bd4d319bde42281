// Finds the sources that best explain an event, with no first guess and despite wrong arrivals.
//
// Dropping the worst arrival from a fit to all of them can drop a good one, since a wild arrival
// drags that fit toward itself. So this solves sets of four arrivals exactly, sees how well each
// solution explains the others, and refines the most promising ones.

must not panic

import random
import vectors { Vec4 }
import ./fitting { Arrival, EventEvidence, SourceFit, Source }
import ./linear

// Four arrivals, which are just enough to give a source.
type Quartet = [Arrival; 4]

// Up to this many arrivals, every quartet is tried, which is at most 210 of them.
const max_exhaustive_arrivals = 10

// With more arrivals, this many quartets are drawn. If over half of the arrivals are good, the
// chance that all of them include a bad one is under 1 in 100,000.
const drawn_quartets = 250

// How many separate guesses are refined.
const max_starts = 8

// Returns refined fits from separate starts, the best first. Several may have ended in one place.
// There are none if no four of the arrivals give a source.
pub fn find_fits(evidence: EventEvidence) -> List<SourceFit> {
  var guesses = List<SourceFit>()
  for quartet in choose_quartets(evidence.arrivals) {
    for source in exact_sources(quartet) { guesses.push(evidence.score(source)) }
  }

  var fits = List<SourceFit>()
  for _ in 0..max_starts {
    best = guesses.min_by(guess => guess.cost) else break
    position = best.source.position
    fits.push(evidence.refine(best))
    guesses.retain(guess => (guess.source.position - position).length() > evidence.tolerance)
  }

  fits.sorted_by(fit => fit.cost)
}

fn choose_quartets(arrivals: [Arrival]) -> List<Quartet> {
  if arrivals.size <= max_exhaustive_arrivals { return every_quartet(arrivals) }

  // The seed is fixed, so that an event's result never depends on what was located before it.
  var rng = random.new(0), pool = copy arrivals[..], quartets = List<Quartet>()
  for _ in 0..drawn_quartets {
    for i in 0..4 { pool.swap(i, i + rng.below(pool.size - i)) }
    quartets.push([pool[0], pool[1], pool[2], pool[3]])
  }

  quartets
}

fn every_quartet(arrivals: [Arrival]) -> List<Quartet> {
  var quartets = List<Quartet>()
  for a in 0..arrivals.size {
    for b in 0..a {
      for c in 0..b {
        for d in 0..c {
          quartets.push([arrivals[a], arrivals[b], arrivals[c], arrivals[d]])
        }
      }
    }
  }

  quartets
}

// Returns up to two sources, among which are those that explain four arrivals exactly.
//
// Take the first sensor as the origin, and let r be its distance from the source x. A sensor at s
// that hears the source d later has |x - s| = r + d. Squaring that and taking away |x|² = r² leaves
// s·x + dr = (s·s - d²) / 2. Three of those put (x, r) on a line, where |x|² = r² has two roots.
fn exact_sources(quartet: Quartet) -> List<Source> {
  first = quartet[0]
  a = offset(first, quartet[1])
  b = offset(first, quartet[2])
  c = offset(first, quartet[3])
  direction = unit_perpendicular(a, b, c) else return []
  targets = [interval(a, a) / 2.0, interval(b, b) / 2.0, interval(c, c) / 2.0, 0.0]
  base = linear.solve([a, b, c, direction], targets) else return []

  distances = roots(interval(direction, direction), interval(base, direction), interval(base, base))
  distances.filter_map(distance => {
    point = base + direction.scale(distance)
    if not point.is_finite() { return none }
    Source { position: first.sensor + point.xyz(), time: first.time - point.w }
  })
}

fn offset(from: Arrival, to: Arrival) -> Vec4<F64> {
  Vec4.of(to.sensor - from.sensor, to.time - from.time)
}

// The dot product of the positions, less that of the times.
fn interval(a: Vec4<F64>, b: Vec4<F64>) -> F64 { a.xyz().dot(b.xyz()) - a.w * b.w }

// Returns a unit vector at right angles to all three, unless they're dependent.
fn unit_perpendicular(a: Vec4<F64>, b: Vec4<F64>, c: Vec4<F64>) -> Vec4<F64>? {
  bc = b.xyz().cross(c.xyz())
  ca = c.xyz().cross(a.xyz())
  ab = a.xyz().cross(b.xyz())
  Vec4.of(bc.scale(a.w) + ca.scale(b.w) + ab.scale(c.w), -a.xyz().dot(bc)).normalize()
}

// Solves ax² + 2bx + c = 0, in the form that stays accurate when a is tiny. Noise can leave it just
// short of having roots, and the first answer is then where it comes closest.
fn roots(a: F64, b: F64, c: F64) -> [F64; 2] {
  q = -(b + max(b * b - a * c, 0.0).sqrt().copysign(b))
  [q / a, c / q]
}
