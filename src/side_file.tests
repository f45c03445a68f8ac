test "a fragment is text if it can be, and holds its bytes either way" (bytes: List<u8>) {
  expect Fragment.of(bytes).bytes() == bytes
  expect Fragment.of(bytes).size() == bytes.size
}

test "a repair's section has a line for each change" {
  (found, left) = (Extent { size: 30, crc32: 1 }, Extent { size: 25, crc32: 2 })
  changes = [
    Change { line: 1, offset: 10, reason: :cut_short, removed: Fragment.of(",1."), added: ",NA\n" },
    Change { line: 2, offset: 13, reason: :zeros, removed: Fragment.of([0; 4]), added: "" },
    Change { line: 2, offset: 17, reason: :headless, removed: Fragment.of([255, 10]), added: "" },
  ]
  expect section(found, left, changes).lines() == [
    `{"old_size":30,"old_crc32":1,"new_size":25,"new_crc32":2}`,
    `{"line":1,"offset":10,"reason":"cut_short","removed":{"text":",1."},"added":",NA\n"}`,
    `{"line":2,"offset":13,"reason":"zeros","removed":{"zeros":4},"added":""}`,
    `{"line":2,"offset":17,"reason":"headless","removed":{"hex":"ff0a"},"added":""}`,
  ]
}
