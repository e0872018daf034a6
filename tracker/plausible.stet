// Whether a real brush could have given an estimate.

part of tracker

// Whether the brush could have got to the new estimate, from a bell of the old strength.
inline fn carries_on(glimpse: Glimpse, known: Estimate, old_strength: Pair) -> Bool {
  is_on_course(glimpse, known).also(is_same_signal(old_strength, known.bell.peak_signal())).holds()
}

// The brush is lost if it's this far from where it was expected, since two coils can't place it.
const largest_surprise = 2_500.0

inline fn is_on_course(glimpse: Glimpse, known: Estimate) -> Mask {
  is_in_reach(known).also(glimpse.surprise.abs().at_most(both(largest_surprise)))
}

// The brush is lost if its peak is this far past an edge, where the coils hear only the bell's
// tail.
const farthest_peak = 3_500.0

// Like the other tests of an estimate, this also refuses a NaN.
inline fn is_in_reach(known: Estimate) -> Mask {
  both(-farthest_peak).below(known.peak).also(known.peak.below(size + both(farthest_peak)))
}

// The brush is lost if its bell is this faint, which for a faint one is about 9 mm above the paper.
const faintest_peak = 400.0

inline fn is_audible(strength: Pair) -> Mask { both(faintest_peak).at_most(strength) }

inline fn is_same_signal(old_strength: Pair, strength: Pair) -> Mask {
  is_audible(strength)
    .also((0.5 * old_strength).below(strength))
    .also(strength.below(2.0 * old_strength))
}

// Whether a brush could make a bell of this shape, which only a wide window changes.
inline fn is_plausible(known: Estimate) -> Mask {
  both(F64(board.coil_depth))
    .below(known.bell.height)
    .also(known.bell.height.below(both(25_000.0)))
    .also(known.bell.slope.abs().below(both(3.0)))
}

// Both banks hear the same resonator, so their bells have the same scale. A search that hears only
// the tail of a brush beyond the edge can take it for a fainter one on the paper, and this shows
// it. It isn't asked of a brush that's being followed, since a jolt at the edge would break the
// stroke.
inline fn banks_agree(known: Estimate) -> Bool {
  known.bell.scale.x().is_near(known.bell.scale.y(), 0.15 * known.bell.scale.y())
}
