fn median_of(soft_limits: [Bytes]) -> Bytes {
  median_soft_limit(soft_limits.map(soft_limit => {
    Policy { name: "test", soft_limit, hard_limit: 9, grace_length: 0, recovery_window: 0 }
  }))
}

expect median_of([9, 1, 5]) == 5
expect median_of([9, 1]) == 1
