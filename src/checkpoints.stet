// How much of a log has been verified, so that the next repair can start there. One that's in any
// doubt is dropped, and the whole log is examined.
import crc
import json { Json }
import ./description { Description }
import ./extents { Extent }
import ./gaps { Tracker }

// The extent holds only whole lines.
pub data Checkpoint is Json { extent: Extent, line_count: Size, tracker: Tracker }

pub fn Checkpoint.at_start(description: Description) -> Checkpoint {
  Checkpoint { extent: Extent {}, line_count: 0, tracker: Tracker.new(description) }
}

// The seal breaks if the file is damaged, or if the description changes. Unless it
// `counts_repeats_once`, it's from an older version, whose open gaps may be too long.
pub data Sealed { checkpoint: Checkpoint, seal: u32, counts_repeats_once: Bool = false }

Sealed is Json { is_saved = true }

fn seal_of(description: Description, checkpoint: Checkpoint) -> u32 {
  crc.crc32(description.crc32, json.encode(checkpoint))
}

pub fn Checkpoint.encode(self, description: Description) -> Text {
  sealed = Sealed { checkpoint: self, seal: seal_of(description, self), counts_repeats_once: true }
  "{json.encode(sealed)}\n"
}

pub fn Sealed.decode(description: Description, saved: [u8]) -> Sealed? {
  sealed = json.decode_saved<Sealed>(saved) catch _ { return none }
  if sealed.seal == seal_of(description, sealed.checkpoint) { sealed } else { none }
}
