// What a repair or a restore asks to have written.
import ./extents { Extent }

// Part of the new log: the old one's bytes in a range, and then `added`.
pub data Stretch { from: Size, to: Size, added: Str }

// How a log is to be replaced. The stretches make up the `expected` extent, and `entries` are for
// the side file.
pub data Rewrite { stretches: List<Stretch>, expected: Extent, entries: Text }
