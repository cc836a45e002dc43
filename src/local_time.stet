// Times as people and meters write them.
import tzdata
import zone { LocalResult, Zone }

pub type ZoneName = Text
  where tzdata.tzif(it) is not none, "must be an IANA time zone, such as America/New_York"

pub fn zone_named(name: ZoneName) -> Zone {
  tzdata.load(name) else panic("a ZoneName is in the database")
}

// Reads an ISO 8601 time. One without a UTC offset is what the clocks show in `local_zone`, so it
// may be a time that they show twice, or skip.
pub fn read(text: Str, local_zone: Zone) -> LocalResult? {
  zone.parse_iso8601(text.trim())?.moment_in(local_zone)
}

// Writes a local time with its offset, which tells the two passes of a repeated hour apart.
pub fn write(moment: Moment, local_zone: Zone) -> Text { local_zone.format("%FT%T%:z", moment) }
