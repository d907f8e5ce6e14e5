// Blurs identical items for training. They would make a flat patch of identical models, with
// nothing to say which side of it the next kind should spill into. So an item that has a twin is
// shown to the map with a little noise in each feature.

import random

import ./features { Features }
import ./models { spacings_of }

// How widely each of an item's features is blurred, or none if it's shown as it is.
internal fn blur_spans(features: Features) -> List<F64?> {
  claim result.size == features.count
  claim never panics

  spacings = spacings_of(features.vectors(), features.width)
  twins = List
    .filled_by(features.count, item => item)
    .filter(item => spacings[item].has_twin and spacings[item].to_nearest.is_finite())
  among_twins = if twins.size == features.count {
    copy spacings
  } else {
    spacings_of(twins.map(item => copy features.vector(item)), features.width)
  }

  var spans = List<F64?>.filled(features.count, none)
  for at, item in twins {
    (to_next_kind, to_nearest) = (among_twins[at].to_nearest, spacings[item].to_nearest)
    spans[item] = span_for(to_next_kind, to_nearest, features.width)
  }

  spans
}

// A blur spans a share of the distance to the next repeated kind. That has to be as slight as the
// noise in nearly identical items. If it's much wider, kinds on a line lie in diagonal bands, and
// spare cells cut the middle one in two. Kinds that have several features seldom lie on a line, and
// do better with a little more.
const share_per_feature = 8e-4
const most_share = 3.0 * share_per_feature

// The auction sees a patch's slope only if the span times that distance is well over its last
// increment. So where a far-off item makes the distances tiny, the blur is wider.
const least_span_times_distance = 5e-13

// Above all, a blur stays well clear of the nearest other item, repeated or not.
const most_share_of_nearest = 0.25

fn span_for(to_next_kind: F64, to_nearest: F64, width: Size) -> F64 {
  slight = min(share_per_feature * F64(width), most_share) * to_next_kind
  narrowest = least_span_times_distance / to_next_kind
  widest = most_share_of_nearest * to_nearest / F64(width).sqrt()
  min(max(slight, narrowest), widest)
}

internal fn blurred(vector: [F64], span: F64?, edit rng: random.Rng) -> List<F64> {
  claim result.size == vector.size

  across = span else return copy vector
  vector.map(value => value + across * (rng.float() - 0.5))
}
