import system { FakeLog, FakeStdout }

test "the demo tells its story" {
  var stdout = FakeStdout.new()
  code = with Console = edit stdout, Log = FakeLog.new() { main() }
  expect code == 0
  expect stdout.out.utf8_lossy().lines()
    == """
      Four jobs arrive, and take 27 bytes each with their links.
        ready [1, 2, 3, 4], blocked []
        by deadline [2, 4, 3, 1]
        ann owns [1, 3]
        bo owns [2, 4]
      The most urgent job blocks, so it's put off and given to Ann.
        ready [1, 3, 4], blocked [2]
        by deadline [4, 3, 1, 2]
        ann owns [1, 3, 2]
        bo owns [4]
      It can't be ready too, since it's in blocked.
      It can't become job 3, since by_number has that key.
      Ann signs out, and her jobs are removed.
        ready [4], blocked []
        by deadline [4]
        ann owns []
        bo owns [4]
      """.lines()
}
