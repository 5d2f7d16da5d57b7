test "any shot can be explained, with each of its fixes" (shot: Shot) {
  obstacle = obstacles.find(shot) else return
  expect not explain(shot, obstacle).is_empty()
  for fix in fixes.offered(shot) {
    fixed = fix.applied_to(shot)
    expect not describe_fix(shot, fix).is_empty()
    expect outcome(fixed).starts_with("Gives") == (obstacles.find(fixed) is none)
  }
}
