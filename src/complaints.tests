import system { FakeLog }

with Log = FakeLog.new()

test "a reason has no quotes, and can't begin a line of its own" {
  log("work/a b: access is denied")
  log("work/a\nb: access is denied", lead: "not counting ")
  expect Log.lines
    == ["enough: work/a b: access is denied", `enough: not counting work/a\x0ab: access is denied`]
}
