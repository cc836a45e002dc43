// Takes the files out of a claim form as it arrives.
import error
import multipart
import ./channels { Channels, position_of }

pub const max_bytes = 16 << 20
const max_files = 500
const max_log_bytes = 1 << 20

// The cases are named after the form's fields.
pub type Kind = intervals | log

pub type FileName = Text where it.size <= 255

// The client chose `name`, so it's only for showing. `channel` is the position of the one that its
// field named, if any.
pub data Upload { kind: Kind, name: FileName, content: List<u8>, channel: Size? = none }

// Returns the files in the order that they were sent. Exactly one of them is the log. They're held
// in memory until the claim is decided, so that they can be saved all together or not at all.
pub fn receive(
  content_type: Str?,
  channels: Channels,
  source: fn() -> List<u8>? fails error.Error,
) -> List<Upload> {
  claim if succeeds { result.count(upload => upload.kind is :log) == 1 }

  var form = multipart.form(content_type, max_files, max_bytes), uploads = List<Upload>()
  while form.next_file(source) is some(header) {
    (kind, channel) = read_field_name(header.field_name, channels)
    name = FileName.of(header.client_file_name)
      else fail error.bad_request("A file's name can have at most 255 bytes.")

    var content = List<u8>()
    while form.next_chunk(source) is some(chunk) {
      content.append(chunk)
      if kind is :log and content.size > max_log_bytes {
        fail error.new(413, "The log can have at most {max_log_bytes} bytes.")
      }
    }

    uploads.push(Upload { kind, name, content, channel })
  }

  // Ignoring a file that was sent as text would leave its readings out of the check.
  if not form.finish_as_bytes().is_empty() { fail unexpected_part() }
  if uploads.count(upload => upload.kind is :log) != 1 {
    fail error.bad_request("The form needs exactly one file called log.")
  }

  uploads
}

// Returns the kind of a field's file, and its channel if the field is intervals.NAME.
fn read_field_name(field_name: Str, channels: Channels) -> (Kind, Size?) {
  name = field_name.strip_prefix("intervals.")
    else return (Kind.from_name(field_name) else fail unexpected_part(), none)
  channel = position_of(channels, name) else fail error.bad_request(
    "A field of the form names a channel that the facility doesn't have."
  )
  (:intervals, channel)
}

fn unexpected_part() -> error.Error {
  error.bad_request(
    "The form can only have files, in fields called intervals, intervals.NAME and log."
  )
}
