import ./helpers { alert, matcher }

test "each operator compares the whole value, or its start, with case" {
  db = alert([("host", "db-1")])
  expect matcher("host", :equals, "db-1").matches(db)
  expect not matcher("host", :equals, each("db-", "DB-1", "")).matches(db)
  expect not matcher("host", :differs, "db-1").matches(db)
  expect matcher("host", :differs, "db-2").matches(db)
  expect matcher("host", :starts_with, each("", "db-", "db-1")).matches(db)
  expect not matcher("host", :starts_with, each("b-1", "db-10")).matches(db)
}

test "a missing label matches like an empty one" {
  zoneless = each(alert([]), alert([("zone", "")]), alert([("Zone", "east")]))
  expect matcher("zone", :equals, "").matches(zoneless)
  expect not matcher("zone", :equals, "east").matches(zoneless)
  expect not matcher("zone", :differs, "").matches(zoneless)
  expect matcher("zone", :differs, "east").matches(zoneless)
  expect matcher("zone", :starts_with, "").matches(zoneless)
  expect not matcher("zone", :starts_with, "e").matches(zoneless)
}

test "an alert is muted only if every matcher matches" {
  both = [matcher("service", :equals, "billing"), matcher("zone", :differs, "east")]
  expect mutes(both, alert([("service", "billing"), ("zone", "west")]))
  expect not mutes(both, alert([("service", "billing"), ("zone", "east")]))
  expect not mutes(both, alert([("zone", "west")]))
  expect mutes([], alert([]))
}
