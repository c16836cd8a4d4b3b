// Saves an ENVI image, which several cores write at once.
import file_changes { SaveOptions }
import io
import system { FileId }
import tasks
import ./images

// Saves NAME.img, which has `size` bytes, and NAME.hdr, in `folder`, and returns what `fill` does.
// `fill` has to write each of those bytes once, in any order and from any core. If it fails, the
// old image stays. A run that's killed may leave an image with no header, but never a wrong one.
//
// It's inline so that the proofs about `fill` can use what its caller has checked.
pub inline fn save_image<R: Owned, E>(
  folder: Path,
  name: Str,
  header: Str,
  size: Size,
  inputs: [Path],
  fill: fn(Draft) -> R fails E | io.Error,
) -> R {
  image_path: Path = "{folder}/{name}.img"
  header_path: Path = "{folder}/{name}.hdr"
  rival_header: Path = "{folder}/{name}.img.hdr"  // Readers try this name first.
  io.make_folders(folder)
  _lock = io.lock("{folder}/")
  for input in inputs {
    if io.is_same_file(input, image_path)
        or io.is_same_file(input, header_path)
        or io.is_same_file(input, rival_header) {
      fail images.bad_file(input, "the output would overwrite this input")
    }
  }

  check_header_is_ours(header_path, image_path, name)
  place = io.Folder.open_to_edit(folder)
  options = SaveOptions { mode: 0o666 }
  outcome = file_changes.with_uncommitted_file_in(place, "{name}.img", options, pending => {
    draft = Draft { file: pending.file, path: image_path }

    // This only makes the writes quicker. If there's no room, one of them will say so.
    _ = Disk.reserve(draft.file, 0, size)

    (filled, _) = tasks.all(
      () => {
        result = fill(draft)
        tasks.cancel_siblings()
        result
      },
      () => draft.keep_syncing(),
    )

    // Other programs don't take the lock, so one may have saved a header since.
    check_header_is_ours(header_path, image_path, name)
    io.remove(header_path)
    io.remove(rival_header)
    pending.commit()
    filled
  })

  io.save(header_path, header)
  outcome
}

// A result's image is saved before its header, and never removed, so a lone header isn't a
// result's.
fn check_header_is_ours(header_path: Path, image_path: Path, name: Str) {
  if io.exists(header_path) and not io.exists(image_path) {
    problem = "there's no {name}.img beside it, so it may be another image's header"
    fail images.bad_file(header_path, "{problem}. Move or remove it")
  }
}

// An image that's being saved.
pub type Draft { file: FileId, path: Path }

pub fn Draft.write_at(self, at: Size, bytes: [u8]) {
  if Writes.write_at(@file, at, bytes) is :failed(reason) { fail io.error(@path, reason) }
  _ = tasks.yield_now()  // This lets `keep_syncing` run.
}

// Cores take turns to write, because the system is several times slower if they write at once.
locked port Writes = Turns { write_at }

default Writes = Turns {}

port type Turns {}

// It takes `edit self` so that it holds the lock alone.
fn Turns.write_at(edit self, file: FileId, at: Size, bytes: [u8]) -> Disk.write_at {
  Disk.write_at(file, at, bytes)
}

// The disk is slower than the work, so this keeps it busy from the start.
fn Draft.keep_syncing(self) {
  while tasks.sleep(1ms) is :woke {
    answer = tasks.uncanceled(forever, () => Disk.sync_yielding(@file, false))
    if answer is :failed(reason) { fail io.error(@path, reason) }
  }
}
