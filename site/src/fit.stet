// Fits a curve to some measured speeds. Whether it's good enough to show is up to verdict.stet.
import ./curves { Curve, longest_half_life, shortest_half_life }

pub data Point { seconds: F64, speed: F64 }

// The least-squares fit. There are few enough half-lives to try them all.
pub fn best_curve(points: [Point]) -> Curve {
  var best = fit_speed(shortest_half_life, points)
  for half_life in shortest_half_life..=longest_half_life {
    candidate = fit_speed(half_life, points)
    if squared_error(candidate, points) < squared_error(best, points) { best = candidate }
  }

  best
}

fn fit_speed(half_life: Int, points: [Point]) -> Curve {
  shape = Curve { speed: 1.0, half_life }
  overlap = points.sum(point => point.speed * shape.speed_at(point.seconds))
  Curve { speed: overlap / points.sum(point => shape.speed_at(point.seconds).powi(2)), half_life }
}

pub fn squared_error(curve: Curve, points: [Point]) -> F64 {
  points.sum(point => (point.speed - curve.speed_at(point.seconds)).powi(2))
}
