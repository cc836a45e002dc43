// Keeps a claim from running out of memory while it's being saved. The runtime stops a request that
// does, and the files that it has written then stay on the disk until the next start.
import error
import runtime
import serving
import server/slots

// What a claim's memory depends on.
pub data Load { quarter_hours: Size, channels: Size, files: Size, file_bytes: Size }

// ## Sizes
//
// These are what a claim takes at its peak, measured and then rounded up. A save takes far more
// than the claim keeps afterward, since the store reads the whole row into a tree to count its
// files.
//
// Measure them again if `Claim` or anything in it grows, or after an upgrade of Stet:
// 1. Build with `stet build --debug heap`.
// 2. Start the server afresh for each claim, and send it just that one. Try a claim of one reading,
//    and then the largest of each kind in test/full_memory.stet.
// 3. Run `stet profile` on each heap log. A large claim's peak, less the smallest one's, should be
//    under what `bytes_to_assess` and `bytes_to_save` give for it together.
// 4. Run test/full_memory.stet and slow/full_gibibyte.stet. They find files left behind if a size
//    is too small, and too few claims accepted if it's too large.

const bytes_per_reading = 512

// This is for a quarter-hour's own figures, and for its key in the index of those credited.
const bytes_per_quarter_hour = 1024

// This is for a file's name and the store's record of it. Its content is counted separately.
const bytes_per_file = 4096

// This is for the store's own work, and for other requests.
const spare_bytes = 4 << 20

fn Load.bytes_to_save(self) -> Size {
  @quarter_hours * (bytes_per_quarter_hour + bytes_per_reading * @channels)
    + bytes_per_file * @files
    + @file_bytes
    + spare_bytes
}

// The worst files are of very short rows, which each become a reading, and take 12 times their
// size.
fn Load.bytes_to_assess(self) -> Size { 12 * @file_bytes }

// ## Finding room

// Returns how much more may be used before the runtime begins to stop large requests.
fn room() -> Size {
  limit = runtime.read(:memory_limit) else return Size.max_items()

  // A simulation measures only the second of these.
  in_use = runtime.read(:memory)
    else runtime.read(:memory_long_lived)
    else panic("a limit comes with a measure")
  max(serving.Split.large.of(limit) - in_use, 0)
}

// Runs `decide` at once if there's room for it beside the claims that are being decided. Otherwise
// it waits for them, so that none takes the room that another has found.
pub fn in_turn<R>(load: Load, decide: fn() -> R fails error.Error) -> R {
  bytes = load.bytes_to_assess() + load.bytes_to_save()
  slots.run_when_free_by_size("deciding", bytes, room(), forever, decide)
    else fail error.unavailable("the upload was canceled while it waited for memory")
}

// Call this in the claim's turn, just before its files are written.
pub fn check_room_to_save(load: Load) {
  if load.bytes_to_save() > room() {
    fail error.new(507, "memory is too full to save a claim", code: "memory")
  }
}
