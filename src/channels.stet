// The channels of a facility's meter, which the operator registers.
import json { Json }

const name_bytes = ascii_set_where(c => c is 'a'..='z' | 'A'..='Z' | '0'..='9' | '-' | '_')

// It begins some of the sheet's headings, where a leading hyphen would look like a formula.
pub type ChannelName = Text
  where 1 <= it.size <= 32 and it.bytes.all(c => name_bytes.has(c)) and not it.starts_with("-"),
    "must be 1 to 32 ASCII letters, digits, hyphens or underscores, and can't begin with a hyphen"

pub type Direction = import | export

pub data Channel is Json { name: ChannelName, direction: Direction }

pub type Channels = List<Channel>
  where it.size <= 12, "can have at most 12 channels",
    it.all(channel => it.count(other => other.name == channel.name) == 1), "can't repeat a name",
    it.is_empty() or it.any(channel => channel.direction is :import), "needs an import"

// Other modules know a channel by its position in the list. A facility that has registered none is
// settled as if it had one import, at position 0.
pub fn channel_count(channels: Channels) -> Size { max(channels.size, 1) }

pub fn is_export(channels: Channels, position: Int) -> Bool {
  channels.get(position)?.direction == :export
}

pub fn position_of(channels: Channels, name: Str) -> Size? {
  channels.find_where(channel => channel.name == name)
}
