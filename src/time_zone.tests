import ./samples { minute_at, zone_named }

fn shown(name: Str, utc: Str) -> Text { zone_named(name).format(minute_at(utc)) }

test shown {
  "UTC", "0001-01-01 00:00"                => "0001-01-01 00:00 +00:00"
  "America/New_York", "2027-03-14 06:59"   => "2027-03-14 01:59 -05:00"
  "America/New_York", "2027-03-14 07:00"   => "2027-03-14 03:00 -04:00"
  "America/St_Johns", "1973-01-01 00:00"   => "1972-12-31 20:30 -03:30"
  "Asia/Kathmandu", "2027-03-27 18:15"     => "2027-03-28 00:00 +05:45"
  "Pacific/Kiritimati", "9999-12-31 23:59" => "10000-01-01 13:59 +14:00"
}

test "only an exact name is found" {
  expect TimeZone.find(each("", "utc", "europe/berlin", "Berlin", "Europe", "+01:00", "JST-9"))
    is none
}

// README.md names the edition.
expect tzdata.version == "2026f"

test "every zone shows what the library does, on both sides of its changes" {
  for name in tzdata.names() {
    found = zone_named(name)
    rules = tzdata.load(name) else panic("it's listed")
    changes = found.stretches[1..]
    for stretch in changes.first_items(150) + changes.last_items(2) {
      for minute in stretch.from - 1..=stretch.from {
        expect found.format(minute) == rules.format("%F %R %:z", minutes.start(minute))
      }
    }
  }
}

test "a clock that has gone back has been further than it shows" {
  berlin = zone_named("Europe/Berlin")
  change = minute_at("2027-10-31 01:00")
  expect berlin.furthest(each(minutes.earliest, change - 1), change + 10)
    == minute_at("2027-10-31 02:59")
  expect berlin.furthest(change, change + 10) == minute_at("2027-10-31 02:10")
  expect berlin.furthest(minutes.earliest, change + 70) == minute_at("2027-10-31 03:10")
}
