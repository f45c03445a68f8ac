import ./samples { counters, forest }

test "a checkpoint reads back, but only with the same description" (checkpoint: Checkpoint) {
  saved = checkpoint.encode(forest())
  expect Sealed.decode(forest(), saved)?.checkpoint == checkpoint
  expect Sealed.decode(forest(), saved)?.counts_repeats_once == true
  expect Sealed.decode(counters(), saved) is none
}

test "a damaged checkpoint is dropped, or else means the same" (position: u16, byte: u8) {
  checkpoint = Checkpoint { ..Checkpoint.at_start(forest()), line_count: 1234 }
  var saved = checkpoint.encode(forest()).into_bytes()
  saved[Int(position) % saved.size] = byte
  expect (Sealed.decode(forest(), saved)?.checkpoint else checkpoint) == checkpoint
}
