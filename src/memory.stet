// Keeps a claim from running out of memory while it's being saved. The runtime stops a request that
// does, and the files that it has written then stay on the disk until the next start.
import error
import runtime
import serving
import server/slots

// What a claim's memory depends on.
pub data Load { quarter_hours: Size, channels: Size, files: Size, file_bytes: Size }

// This is measured, and rounded up by about half. The last 4 MiB is for the store's own work, and
// for other requests.
fn Load.bytes_to_save(self) -> Size {
  512 * @quarter_hours * (@channels + 2) + 4096 * @files + @file_bytes + (4 << 20)
}

// The worst files are of very short rows, which each become a reading.
fn Load.bytes_to_assess(self) -> Size { 12 * @file_bytes }

// Returns how much more may be used before the runtime begins to stop large requests.
fn room() -> Size {
  limit = runtime.read(:memory_limit) else return Size.max_items()

  // A simulation measures only the second of these.
  in_use = runtime.read(:memory)
    else runtime.read(:memory_long_lived)
    else panic("a limit comes with a measure")
  max(serving.Split.large.of(limit) - in_use, 0)
}

// Runs `decide` at once if there's room for it beside the claims that are being decided. Otherwise
// it waits for them, so that none takes the room that another has found.
pub fn in_turn<R>(load: Load, decide: fn() -> R fails error.Error) -> R {
  bytes = load.bytes_to_assess() + load.bytes_to_save()
  slots.run_when_free_by_size("deciding", bytes, room(), forever, decide)
    else fail error.unavailable("the upload was canceled while it waited for memory")
}

// Call this in the claim's turn, just before its files are written.
pub fn check_room_to_save(load: Load) {
  if load.bytes_to_save() > room() {
    fail error.new(507, "memory is too full to save a claim", code: "memory")
  }
}
