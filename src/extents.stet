// A size with its checksum, which tells whether a log still begins with the same bytes.
import crc
import io

// The first `size` bytes of a log.
pub data Extent { size: Size = 0, crc32: u32 = 0 }

pub fn Extent.add(edit self, bytes: [u8]) {
  @size += bytes.size
  @crc32 = crc.crc32(@crc32, bytes)
}

pub fn Extent.is_start_of(self, file: io.File) -> Bool {
  var found = Extent {}
  file.read_with(max_bytes: @size, chunk => found.add(chunk))
  found == self
}
