// Tells whether a tail's swings are fading, from the heights that were sampled.
//
// Areas can't tell that: those of cos(x) from crest to trough are all 0, and it never fades.

// A tail is measured in strides, and this many of them make a lap, which is a whole number of
// periods. So every lap is sampled at the same places in its swings.
pub const lap_size = 8

// With three periods to a lap, a stride is narrow enough for its first 17 points to be accurate.
pub fn stride_for(period: F64) -> F64 { period * (3.0 / F64(lap_size)) }

// Nothing is judged from fewer strides than this.
pub const least_strides = 8 * lap_size

// The samples can miss a crest, but not by this share of its height.
const most_missed = 1.0 / 16.0

// The least and the greatest of a stride's first samples.
pub data Extent { lowest: F64 = F64.nan(), highest: F64 = F64.nan() }

// Whether the swings fall all through the later half of these strides, which run outward.
pub fn are_fading(strides: [Extent]) -> Bool {
  claim if result { strides.size >= least_strides }

  // Swings that have grown or kept their height are never fading.
  claim if result {
    any at in 0..=strides.size - least_strides {
      is_lower(strides[strides.size - lap_size..], strides[at..at + lap_size])
    }
  }

  if strides.size < least_strides { return false }
  laps = max(strides.size / 2, least_strides) / lap_size
  later = strides.last_items(laps * lap_size)
  overall = Fall.between(lap_of(later, 0), lap_of(later, laps - 1))

  // Each lap has to do a little of the falling, or swings that drop once and then keep their height
  // would pass.
  least_share = overall.share / F64(4 * (laps - 1))
  overall.share > overall.doubt and every lap in 1..laps {
    Fall.between(lap_of(later, lap - 1), lap_of(later, lap)).may_reach(least_share)
  }
}

// A lap is lower than an earlier one, or has no height at all.
spec fn is_lower(lap: [Extent], earlier: [Extent]) -> Bool {
  height_of(lap) == 0.0 or height_of(lap) < height_of(earlier)
}

fn lap_of(strides: [Extent], lap: Size) -> [Extent] {
  strides[lap * lap_size..(lap + 1) * lap_size]
}

fn height_of(lap: [Extent]) -> F64 {
  claim not result < 0.0

  var height = 0.0
  for stride in lap { height = max(height, max(-stride.lowest, stride.highest)) }
  height
}

// The share of its height that a curve lost from one lap to a later one, give or take `doubt`.
data Fall { share: F64, doubt: F64 }

// If the period isn't exact, the samples slide along the swings, and catch more or less of each
// crest. But that changes a lap's shape by more than its height, where fading only scales it.
fn Fall.between(earlier: [Extent], later: [Extent]) -> Fall {
  claim if result.share > result.doubt { is_lower(later, earlier) }

  (before, after) = (height_of(earlier), height_of(later))
  if after == 0.0 { return Fall { share: 1.0, doubt: 0.0 } }
  if before == 0.0 { return Fall { share: -F64.infinity(), doubt: 0.0 } }

  // The sliding shows only at the ends of a stride that doesn't reach from crest to trough.
  share = 1.0 - after / before
  prove if share > 0.0 { after < before }
  if later.all(stride => stride.highest - stride.lowest > 1.5 * after) {
    return Fall { share, doubt: most_missed }
  }

  var reshaped = 0.0
  for at, stride in later {
    invariant not reshaped < 0.0

    reshaped = max(reshaped, (stride.lowest / after - earlier[at].lowest / before).abs())
    reshaped = max(reshaped, (stride.highest / after - earlier[at].highest / before).abs())
  }

  rounding = 64.0 * F64.epsilon()
  Fall { share, doubt: min(2.0 * reshaped + rounding, most_missed) }
}

fn Fall.may_reach(self, share: F64) -> Bool { @share + @doubt >= share }
