const roomy = Limits { low: -1_000_000, high: 1_000_000, max_per_tick: 1000 }

test "the rig passes a target no faster than it may, and stops on one at an end of its travel" {
  expect waypoint(Trend.at_rest(0).followed_by(-500_000), roomy, 4).velocity == -1000.0
  expect waypoint(Trend.at_rest(0).followed_by(1_000_000), roomy, 4).velocity == 0.0
}
