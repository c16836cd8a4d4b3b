// The solver's arithmetic for a lone pixel. The vector code is proved to give each pixel this fit,
// bit for bit. The two share `Kernel.tried`, `Kernel.is_sure` and `Shares.rounded`, so this doesn't
// say that it's the best fit. That's tested, against plain.tests.
part of solver

pub data Fit { shares: Shares, error: F32 }

pub spec fn Fit.matches(self, shares: Shares, error: F32) -> Bool {
  @shares == shares and identical(@error, error)
}

pub spec fn Solver.fit_of(self, samples: [Sample]) -> Fit {
  opaque

  match @precision {
    :fast(kernel) => kernel.fit_of(samples)
    :precise(kernel) => kernel.fit_of(samples)
  }
}

spec fn Kernel.fit_of(self, samples: [Sample]) -> Fit {
  opaque

  count = @projections.size
  point = @point_of(samples, count)
  best = @nearest_to(point)
  squared_error = @unexplained_of(samples, point, count) + best.squared_distance
  Fit {
    shares: Shares.rounded(F32(best.leaves), F32(best.dead_wood), F32(best.soil)),
    error: F32(squared_error * (1.0 / T(count))).sqrt(),
  }
}

// Adds up the first `count` bands' parts of a pixel's place in the Space.
spec fn Kernel.point_of(self, samples: [Sample], count: Int) -> Point<T> {
  if not (0 < count <= min(samples.size, @projections.size)) {
    return Point { x: 0.0, y: 0.0, z: 0.0 }
  }

  (earlier, axis) = (@point_of(samples, count - 1), @projections[count - 1])
  offset = T(samples[count - 1].level()) - axis.origin
  Point {
    x: offset.mul_add(axis.x, earlier.x),
    y: offset.mul_add(axis.y, earlier.y),
    z: offset.mul_add(axis.z, earlier.z),
  }
}

// Adds up the first `count` bands' squared differences between a pixel and its point.
spec fn Kernel.unexplained_of(self, samples: [Sample], point: Point<T>, count: Int) -> T {
  if not (0 < count <= min(samples.size, @projections.size)) { return 0.0 }

  axis = @projections[count - 1]
  level = point.x.mul_add(axis.x, point.y.mul_add(axis.y, point.z.mul_add(axis.z, axis.origin)))
  rest = level - T(samples[count - 1].level())
  rest.mul_add(rest, @unexplained_of(samples, point, count - 1))
}

spec fn Mixture.untried<T: Float>() -> Mixture<T> {
  infinite = T(F32.infinity())
  Mixture {
    leaves: 0.0,
    dead_wood: 0.0,
    soil: 0.0,
    squared_distance: infinite,
    clearance: infinite,
  }
}

spec fn Kernel.nearest_to(self, point: Point<T>) -> Mixture<T> {
  opaque

  quick = @best_of_four(point)
  if @is_sure(quick) { quick } else { @best_of_all(point) }
}

spec fn Kernel.best_of_four(self, point: Point<T>) -> Mixture<T> {
  opaque

  var best = Mixture.untried<T>()
  best = @tried(point, [0, 3], best)
  best = @tried(point, [0, 1, 3], best)
  best = @tried(point, [0, 2, 3], best)
  best = @tried(point, [0, 1, 2, 3], best)
  best
}

spec fn Kernel.best_of_all(self, point: Point<T>) -> Mixture<T> {
  opaque

  var best = Mixture.untried<T>()
  best = @tried(point, [0], best)
  best = @tried(point, [1], best)
  best = @tried(point, [2], best)
  best = @tried(point, [3], best)
  best = @tried(point, [0, 1], best)
  best = @tried(point, [0, 2], best)
  best = @tried(point, [0, 3], best)
  best = @tried(point, [1, 2], best)
  best = @tried(point, [1, 3], best)
  best = @tried(point, [2, 3], best)
  best = @tried(point, [0, 1, 2], best)
  best = @tried(point, [0, 1, 3], best)
  best = @tried(point, [0, 2, 3], best)
  best = @tried(point, [1, 2, 3], best)
  best = @tried(point, [0, 1, 2, 3], best)
  best
}
