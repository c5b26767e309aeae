import ./fixtures { date_of, manifest_of }

fn due(stage: Stage, manifest: Manifest, now: Str) -> List<Text> {
  stage.groups(manifest, date_of(now)).map(group => group.map(entry => "{entry.dates()}").join(" "))
}

test "each stage begins on its day" {
  manifest = manifest_of([[("2020-01-05", 1)], [("2020-01-20", 1)], [("2020-12-31", 1)]])
  january = "2020-01-05 2020-01-20"
  expect due(:past_month, manifest, "2020-01-31").is_empty()
  expect due(:past_month, manifest, "2020-02-01") == [january]
  expect due(:old_month, manifest, "2020-04-29").is_empty()
  expect due(:old_month, manifest, "2020-04-30") == [january]
  expect due(:old_month, manifest, "2021-12-30") == [january, "2020-12-31"]
  expect due(:old_year, manifest, "2021-12-30").is_empty()
  expect due(:old_year, manifest, "2021-12-31") == ["{january} 2020-12-31"]
}

test "an old build doesn't get a young one folded" {
  manifest = manifest_of([[("2010-01-01", 1), ("2020-01-01", 1)]])
  expect due(each(:old_month, :old_year), manifest, "2020-03-01").is_empty()
}

test "a segment that spans two months is merged with the later one" {
  manifest =
    manifest_of([[("2020-01-05", 1)], [("2020-01-31", 1), ("2020-02-01", 1)], [("2020-02-05", 1)]])
  expect due(:past_month, manifest, "2020-03-01")
    == ["2020-01-05", "2020-01-31..2020-02-01 2020-02-05"]
}

test "neither a wrong clock nor a mistyped date ages the store" {
  today = date_of("2020-01-01")
  expect present(manifest_of([[("2020-01-01", 1)]]), date_of("2099-01-01")) == today
  expect present(manifest_of([[("2020-01-01", 1)], [("9999-12-31", 1)]]), today) == today
  expect present(manifest_of([]), today) is none
}
