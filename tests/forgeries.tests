// A save that breaks a series' rules has to be refused, even if its checksum is right.
import fdr { Series }
import json
import ./helpers/formats { Format }
import ./helpers/layouts { Layout, forge }
import ./helpers/samples { after_burst, busy_series, floor_raised_and_lowered, granted_series }

// Without this, a test of a refusal could pass just because its forgery is badly made.
test "a forged save reads if it keeps the rules" {
  forged = json.encode(busy_series()).replace(`"test_count":3`, `"test_count":4`)
  expect each(Layout.all).read_forged(each(Format.all), forged) is some(series)
    and series.test_count == 4
}

test "a saved series whose accounts don't add up is refused" {
  saved = json.encode(busy_series())
  (good, bad) = each(
    (`"20312500000000"`, `"20312500000001"`),  // One unit more than was earned
    (`"20312500000000"`, `"20312499999999"`),
    (`"20312500000000"`, `"-1"`),
    (`"20312500000000"`, `"170141183460469231731687303715884105727"`),
    (`"threshold":1133023694622`, `"threshold":1133023694623`),  // More than its stake pays for
    (`"threshold":1133023694622`, `"threshold":1133023694621`),  // Less than it was given
    (`"saffron":500000000000000`, `"saffron":400000000000000`),  // Another price than it paid
    (`"discoveries":[1]`, `"discoveries":[]`),
    (`"discoveries":[1]`, `"discoveries":[3]`),  // Both pending and decided
    (`"discoveries":[1]`, `"discoveries":[1,4]`),
    (`"discoveries":[1]`, `"discoveries":[1,1]`),
    (`"test_count":3`, `"test_count":2`),
    (`"saffron":500000000000000`, `"saffron":1000000000000000`),
  )

  expect saved.count(good) == 1
  expect each(Layout.all).read_forged(each(Format.all), saved.replace(good, bad)) is none
}

// After a burst of discoveries a stake pays for far more than the cap, so the accounts still add up
// if its threshold is raised.
test "a saved series whose pending threshold is past the cap is refused" {
  (new, cap) = each(
    (Series.lord(alpha: 0.05), 50_000_000_000_000),
    (Series.saffron(lambda: 0.3), 300_000_000_000_000),
  )

  var series = after_burst(new, 1000)
  _ = series.ask()

  saved = json.encode(series)
  layout = each(Layout.all)
  format = each(Format.all)
  expect json.decode<Series>(saved).threshold(1001) == series.threshold(1001)
  expect layout.read_forged(format, saved) == series
  expect saved.count("\"threshold\":{cap},") == 1

  raised = each(cap + 1, 1_000_000_000_000_000)
  forged = saved.replace("\"threshold\":{cap},", "\"threshold\":{raised},")
  expect layout.read_forged(format, forged) is none
}

test "a saved floor can reach the cap, but not pass it" {
  (series, cap) = each((Series.lord(), 50_000_000_000_000), (Series.saffron(), 500_000_000_000_000))
  expect forge(series, [(`"floor":0`, "\"floor\":{cap}")])?.floor() == F64(cap) / 1e15
  expect forge(series, [(`"floor":0`, "\"floor\":{each(cap + 1, -1)}")]) is none
}

test "a saved threshold on the floor has to agree with its stake and grant" {
  series = floor_raised_and_lowered()
  expect forge(series, []) == series
  forged = each(30_000_000_000_000, 20_000_000_000_001, 19_999_999_999_999)
  expect forge(series, [(`"threshold":20000000000000`, "\"threshold\":{forged}")]) is none
}

test "a grant can't take a saved threshold past the cap" {
  var series = Series.lord(floor: 0.05)
  _ = series.ask()

  // One unit less keeps all the rules, so nothing but the cap is wrong with one unit more.
  change = each(-1, 1)
  restored = forge(series, [
    (`"threshold":50000000000000`, "\"threshold\":{50_000_000_000_000 + change}"),
    (`"grant":"42857142857136"`, "\"grant\":\"{42_857_142_857_136 + change}\""),
    (`"granted":"42857142857136"`, "\"granted\":\"{42_857_142_857_136 + change}\""),
  ])

  expect (restored is none) == (change > 0)
}

test "a saved series whose grants don't add up is refused" {
  granted = `"granted":"28940092165883"`
  spent = `"spent_grants":"12857142857136"`
  pending = `"grant":"16082949308747"`
  changes: List<(Str, Str)> = each(
    [(granted, `"granted":"28940092165884"`)],
    [(granted, `"granted":"28940092165882"`)],
    [(granted, `"granted":"0"`)],
    [(spent, `"spent_grants":"12857142857137"`)],
    [(spent, `"spent_grants":"170141183460469231731687303715884105727"`)],
    [(spent, `"spent_grants":"-1"`), (granted, `"granted":"16082949308746"`)],

    // The total agrees, but the grant is more or less than the test needed.
    [(pending, `"grant":"16082949308748"`), (granted, `"granted":"28940092165884"`)],
    [(pending, `"grant":"0"`), (granted, `"granted":"12857142857136"`)],

    // A unit has moved from a grant into the allowance.
    [
      (spent, `"spent_grants":"12857142857135"`),
      (granted, `"granted":"28940092165882"`),
      (`"4785156250000"`, `"4785156250001"`),
    ],
  )

  expect forge(granted_series(), []) == granted_series()
  expect forge(granted_series(), changes) is none
}
