import tzdata

// The facility's zone needn't be the event's, so this tries every zone.
test "an event's times read back as they're shown, on any facility's clock" {
  zones = tzdata.names().map(name => local_time.zone_named(name))
  date = each("01-01", "12-31")
  for year in [0, 1, 1826, 1926, 1971, 1979, 1980, 2026, 8999, 9000, 9999] {
    day = "{year.zero_pad(4)}-{date}"
    new = NewEvent { name: "Peak", time_zone: "UTC", start: "{day}T00:00", end: "{day}T24:00" }
    span = new.span() catch _ {
      expect year < 1980 or year > 8999
      continue
    }

    expect 1980 <= year <= 8999
    for local_zone in zones {
      for moment in [span.starts_at(), span.ends_at()] {
        expect local_time.read(local_time.write(moment, local_zone), local_zone) == :unique(moment)
      }
    }
  }
}

test "a reduction that's too large for an Int is still written as a number" {
  event = Event { name: "Peak", time_zone: "UTC", span: Span { first: 0, end: 3000 } }
  totals = Totals { claim_count: 4000, reduction_wh: 11_999_999_999_999_999_999 }
  expect json.encode(describe("peak", event, totals))
    .ends_with(`"claim_count":4000,"reduction_wh":11999999999999999999}`)
}
