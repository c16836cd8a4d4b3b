// Saves an ENVI image.
import io
import ./images

// Saves NAME.img, with the bytes that `fill` adds, and NAME.hdr, in `folder`, and returns what
// `fill` does. If that fails, the old image stays. A run that's killed may leave an image with no
// header, but never a wrong one.
pub fn save_image<R: Owned, E>(
  folder: Path,
  name: Str,
  header: Str,
  inputs: [Path],
  fill: fn(fn([u8]) fails io.Error) -> R fails E | io.Error,
) -> R {
  image_path: Path = "{folder}/{name}.img"
  header_path: Path = "{folder}/{name}.hdr"
  io.make_folders(folder)
  _lock = io.lock("{folder}/")
  for input in inputs {
    if io.is_same_file(input, image_path) or io.is_same_file(input, header_path) {
      fail images.bad_file(input, "the output would overwrite this input")
    }
  }

  var outcome: R? = none
  io.save_with(image_path, add => {
    outcome = fill(add)
    io.remove(header_path)
  })

  io.save(header_path, header)
  outcome else panic("a save that succeeds has called `fill`")
}
