import ./samples { pack }

test "a total too large for 64 bits is still exact" {
  huge = List.filled(200, pack(bytes: 50_000_000_000_000_000))
  expect plan_section(huge).starts_with("Plan: 200 packs, 10,000,000,000,000,000,000 bytes\n")
}

test "a name can't forge a line of the report" {
  expect plan_section([pack("a\nPlan: b")]).lines().size == 2
}
