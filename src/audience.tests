fn members_of(condition: Str) -> List<Audience>? {
  audiences = try parse_condition(condition)
  Audience.all.filter(audience => audiences.has(audience))
}

test "a condition names platforms, channels or both" {
  expect members_of("mac") == [:mac_stable, :mac_beta]
  expect members_of("beta") == [:windows_beta, :mac_beta, :linux_beta]
  expect members_of(" Linux  Beta ,windows") == [:windows_stable, :windows_beta, :linux_beta]
  expect members_of("not stable") == [:windows_beta, :mac_beta, :linux_beta]
  expect members_of("nobody") == []
}

test "anything else is refused" {
  expect members_of(each("", "not", "mac,", "mac linux", "android", "not mac, linux")) is none
}

test "a condition is spelled briefly" {
  expect parse_condition("windows, linux")?.spelling() == "not mac"
  expect parse_condition("mac beta, mac stable, linux beta")?.spelling() == "mac, linux beta"
  expect parse_condition("stable, beta")?.spelling() == "everyone"
}

test "all 64 conditions read back from their spelling" {
  for bits in 0..64 {
    condition = Audiences.matching(audience => ((bits >> Int(audience)) & 1) == 1)
    expect parse_condition(condition.spelling()) == condition
  }
}
