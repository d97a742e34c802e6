import system { FakeLog, FakeStdout }

test "the index finds its keys, and prints them in order" {
  var stdout = FakeStdout.new()
  code = with Console = edit stdout, Log = FakeLog.new() { main() }
  expect code == 0
  expect stdout.out.utf8_lossy() == """
    119890 bytes of keys are held in 8618
    the saxophone costs 999
    books whose numbers start with 123:
      https://shop.example.com/books/item-123
      https://shop.example.com/books/item-1230
      https://shop.example.com/books/item-1233
      https://shop.example.com/books/item-1236
      https://shop.example.com/books/item-1239
    everything after music item 992:
      https://shop.example.com/music/item-995
      https://shop.example.com/music/item-998
      https://shop.example.com/música/🎷

    """
}
