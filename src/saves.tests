expect running_time(0, 200, none) == 200
expect running_time(0, 200, SavePlan { interval: 50, duration: 5 }) == 215
expect running_time(100, 201, SavePlan { interval: 50, duration: 5 }) == 111

test "there's a save for each multiple strictly between the checkpoint and the limit" {
  plan = SavePlan { interval: each(1..8), duration: 100 }
  limit = each(1..20)
  for from in 0..limit {
    var ticks = limit - from
    for progress in from + 1..limit {
      if progress % plan.interval == 0 { ticks += 100 }
    }

    expect running_time(from, limit, plan) == ticks
  }
}
