// A model vector for each of some cells, in the features' scale.
//
// Nearly all of the package's time goes on comparing one item with every model, and on pulling rows
// of models. So the models are kept in blocks, one in each lane, and a vector instruction works on
// one feature of a whole block. That's as good for three features as for hundreds.

const lanes = 16

// Vectors this close are twins. A map can't tell them apart any better than identical ones.
const twin_tolerance = 1e-9

// Each block has `width` strips, one for each feature. The last block may have lanes to spare.
internal type Models {
  internal readonly count: Size,
  internal readonly width: Size,
  strips: List<[F64; lanes]>,
}
  claim @strips.size == @count.ceil_div(lanes) * @width

// Every model starts at 0, which is the middle of each feature's range.
internal fn Models.new(count: Size, width: Size) -> Models {
  claim result.count == count and result.width == width
  claim never panics

  var strips = List<[F64; lanes]>()
  for block in 0..count.ceil_div(lanes) {
    invariant strips.size == block * width

    strips.grow_by(width, [0.0; lanes])
  }

  Models { count, width, strips }
}

internal fn Models.of(vectors: [List<F64>], width: Size) -> Models {
  proved require every vector in vectors { vector.size == width }
  claim result.count == vectors.size and result.width == width
  claim never panics

  var models = Models.new(vectors.size, width)
  for index, vector in vectors {
    for feature, value in vector {
      models.strips[index / lanes * width + feature][index % lanes] = value
    }
  }

  models
}

internal fn Models.vector(self, index: Int) -> List<F64> {
  proved require 0 <= index < @count
  claim result.size == @width
  claim never panics

  @strips[index / lanes * @width..][..@width].map(strip => strip[index % lanes])
}

// Moves the models from `start` on toward the example, each by `strength` times its own weight.
internal simd fn Models.pull_row(
  edit self,
  start: Size,
  weights: [F64],
  strength: F64,
  example: [F64],
) {
  proved require start + weights.size <= @count and example.size == @width
  claim @count == old @count and @width == old @width
  claim never panics

  end = start + weights.size
  for block in start / lanes..end.ceil_div(lanes) {
    first = block * lanes
    var shares = [0.0; lanes]
    for index in max(first, start)..min(first + lanes, end) {
      shares[index - first] = weights[index - start]
    }

    for feature, edit strip in @strips[block * @width..][..@width] {
      target = example[feature]
      for lane in 0..lanes {
        strip[lane] += strength * shares[lane] * (target - strip[lane])
      }
    }
  }
}

// The model that costs least. Its cost is its squared distance from the example, plus its handicap.
// The first wins a tie.
internal simd fn Models.best_match(self, example: [F64], handicaps: [F64]) -> Int {
  require @count > 0, handicaps.size == @count, example.size == @width
  claim 0 <= result < @count
  claim never panics

  // An infinite handicap rules a model out, so long as there's another to choose.
  claim if handicaps.any(handicap => handicap < F64.infinity()) {
    handicaps[result] < F64.infinity()
  }

  // Each lane finds its own best among the full blocks, which takes no branches.
  full_blocks = @count / lanes
  var lane_costs = [F64.infinity(); lanes], lane_blocks = [0; lanes]
  for block in 0..full_blocks {
    invariant every at in 0..lanes {
      if lane_costs[at] < F64.infinity() {
        0 <= lane_blocks[at] < full_blocks
          and handicaps[lane_blocks[at] * lanes + at] < F64.infinity()
      }
    }

    distances = @squared_distances(block, example)
    extras = handicaps[block * lanes..][..lanes]
    for lane in 0..lanes {
      cost = distances[lane] + extras[lane]
      lane_blocks[lane] = if cost < lane_costs[lane] { block } else { lane_blocks[lane] }
      lane_costs[lane] = if cost < lane_costs[lane] { cost } else { lane_costs[lane] }
    }
  }

  // Offering a lane is slow, so only those with the least cost are offered.
  var least = F64.infinity()
  for cost in lane_costs {
    least = if cost < least { cost } else { least }
  }

  var leader = Leader { index: handicaps.find_where(handicap => handicap < F64.infinity()) else 0 }
  for lane in 0..lanes {
    if lane_costs[lane] == least { leader.offer(lane_blocks[lane] * lanes + lane, least) }
  }

  first = full_blocks * lanes
  if first < @count {
    distances = @squared_distances(full_blocks, example)
    for index in first..@count {
      leader.offer(index, distances[index - first] + handicaps[index])
    }
  }

  leader.index
}

type Leader { index: Int, cost: F64 = F64.infinity() }

inline fn Leader.offer(edit self, index: Int, cost: F64) {
  wins_tie = cost == @cost and cost < F64.infinity() and index < @index
  if cost < @cost or wins_tie { (@index, @cost) = (index, cost) }
}

// Each model's distance from one example, for finding that example's best match again and again.
internal type Distances { internal readonly count: Size, as_models: Models }
  claim @as_models.count == @count and @as_models.width == 1

internal simd fn Models.distances_from(self, example: [F64]) -> Distances {
  proved require example.size == @width
  claim result.count == @count
  claim never panics

  var as_models = Models.new(@count, 1)
  for block, edit strip in as_models.strips {
    squares = @squared_distances(block, example)
    for lane in 0..lanes { strip[lane] = squares[lane].sqrt() }
  }

  Distances { count: @count, as_models }
}

// The example's best match, without going through its features again. Each distance is kept as a
// model of one feature, which is as far from 0 as the original is from the example.
internal fn Distances.best_match(self, handicaps: [F64]) -> Int {
  proved require @count > 0 and handicaps.size == @count
  claim 0 <= result < @count
  claim never panics

  @as_models.best_match([0.0], handicaps)
}

// Whether a vector has a twin, and its distance from the nearest one that isn't its twin. That's
// infinity if they all are.
internal data Spacing { has_twin: Bool, to_nearest: F64 }

internal fn spacings_of(vectors: [List<F64>], width: Size) -> List<Spacing> {
  proved require every vector in vectors { vector.size == width }
  claim result.size == vectors.size
  claim never panics

  models = Models.of(vectors, width)
  vectors.map(vector => models.spacing_of(vector))
}

// The example is one of the models, so it always finds itself.
simd fn Models.spacing_of(self, example: [F64]) -> Spacing {
  proved require example.size == @width
  claim never panics

  var least = F64.infinity(), alike = 0
  for block in 0..@count.ceil_div(lanes) {
    invariant 0 <= alike <= block * lanes

    distances = @squared_distances(block, example)

    // Once a twin is found, more of them change nothing.
    ignored = if alike > 1 { twin_tolerance * twin_tolerance } else { -1.0 }
    var contenders = 0
    for lane in 0..lanes {
      contenders += Int(distances[lane] > ignored) & Int(distances[lane] < least)
    }

    if contenders == 0 { continue }

    for distance in distances[..min(lanes, @count - block * lanes)] {
      if distance <= twin_tolerance * twin_tolerance {
        alike += 1
      } else {
        least = min(least, distance)
      }
    }
  }

  Spacing { has_twin: alike > 1, to_nearest: least.sqrt() }
}

inline fn Models.squared_distances(self, block: Int, example: [F64]) -> [F64; lanes] {
  proved require 0 <= block < @count.ceil_div(lanes) and example.size == @width
  claim never panics

  // With one feature, setting up the loop would take as long as the sums.
  var distances = [0.0; lanes]
  if @width == 1 {
    (strip, target) = (@strips[block], example[0])
    for lane in 0..lanes {
      distances[lane] = (strip[lane] - target) * (strip[lane] - target)
    }

    return distances
  }

  for feature, strip in @strips[block * @width..][..@width] {
    target = example[feature]
    for lane in 0..lanes {
      distances[lane] += (strip[lane] - target) * (strip[lane] - target)
    }
  }

  distances
}
