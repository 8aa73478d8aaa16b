// Chooses the row that a changed row is likeliest to have come from, by their signatures. The
// choice is always checked cell by cell, so a hash collision can cost time but can't spoil the
// picture.
import ./signatures { BandSet, Signature, every_band }

// How many rows up and down a search looks. That's all of any real screen, and it keeps the time
// for a very tall grid from growing with the square of its height.
const reach = 1024

// Returns the row of `shown` that has the best `Score` as a source for `row`, or none if no row has
// a band that it lacks and could copy. A tie goes to `expected`, so that repeated lines move along
// with their neighbors, and then to the topmost.
pub simd fn likely_source(
  shown: [Signature],
  row: Size,
  wanted: Signature,
  expected: Int,
) -> Size? {
  require row < shown.size
  claim if result is some(from) { from < shown.size and from != row }

  need = Need { wanted, lacking: wanted.with_text & ~wanted.matches(shown[row]) }
  if need.lacking == 0 { return none }

  (top, bottom) = (max(0, row - reach), min(shown.size, row + reach + 1))
  var best: Size? = none, best_score = score_to_beat
  if shown.get(expected) is some(candidate) {
    if need.is_sure_of(candidate, shown[top..bottom], top <= expected < bottom) { return expected }
    score = need.score_of(candidate)
    if score > best_score { (best, best_score) = (expected, score) }
  }

  for at, candidate in shown[top..bottom] {
    // The row itself mends nothing, so it's never the best.
    invariant best != row and best_score.mended >= 1

    // This is the score's first rule, and is all that it takes to rule out most rows.
    if need.mended_by(candidate).count_ones() < best_score.mended { continue }
    score = need.score_of(candidate)
    if score <= best_score { continue }
    (best, best_score) = (top + at, score)
    if need.is_met_by(candidate) { break }
  }

  best
}

// How good a source a row would be. Each count only breaks a tie in those before it.
data Score {
  // The bands that the changed row lacks, and could copy from this one.
  mended: Int = 0,
  // Those of them that no blank end starts in. In another, the blanks may be all that it lacks.
  wholly_mended: Int = 0,
  // All the bands that it could copy.
  copyable: Int = 0,
  // All the bands that match, even in a blank end, which is never copied.
  matching: Int = 0,
}

Score is Ordered

// A row beats this just if it mends a band.
const score_to_beat = Score { mended: 1 }

// What a changed row is to show, and the bands of that text that it doesn't have yet.
type Need { wanted: read Signature, lacking: BandSet }

inline fn Need.score_of(self, candidate: Signature) -> Score {
  mended = @mended_by(candidate)
  Score {
    mended: mended.count_ones(),
    wholly_mended: (mended & candidate.all_text & @wanted.all_text).count_ones(),
    copyable: @copyable_from(candidate).count_ones(),
    matching: @wanted.matches(candidate).count_ones(),
  }
}

inline fn Need.copyable_from(self, candidate: Signature) -> BandSet {
  @wanted.matches(candidate) & @wanted.with_text & candidate.with_text
}

inline fn Need.mended_by(self, candidate: Signature) -> BandSet {
  @copyable_from(candidate) & @lacking
}

// The two shortcuts below only save time. A full search would make the same choice.

// Whether a row matches in every band, so that none can score more.
inline fn Need.is_met_by(self, candidate: Signature) -> Bool {
  @wanted.matches(candidate) == every_band
}

// Whether a row is sure to win, with no search of those `nearby`. If it mends every band that's
// lacking, so must a better one, and one of those bands is usually enough to rule them all out.
inline fn Need.is_sure_of(
  self,
  candidate: Signature,
  nearby: [Signature],
  is_nearby: Bool,
) -> Bool {
  require @lacking != 0

  if @is_met_by(candidate) { return true }
  if @mended_by(candidate) != @lacking { return false }
  band = @lacking.trailing_zeros()
  nearby.count(other => other.hashes[band] == @wanted.hashes[band]) == Int(is_nearby)
}
