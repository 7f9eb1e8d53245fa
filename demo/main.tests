import system { FakeLog, FakeStdout }

test "the demo shows what changed, and the fixture to save" {
  var stdout = FakeStdout.new()
  code = with Console = edit stdout, Log = FakeLog.new() { main() }
  expect code == 0
  expect stdout.out.utf8_lossy() == """
    --- expected
    +++ actual
    @@ -3,4 +3,5 @@
     //           ^^^ repeated
     <|file outro.txt>
     So it is is, and that that is that.
    -//    ^^ repeated
    +//       ^^ repeated
    +//                    ^^^^ repeated

    To accept these results, replace the fixture with:

    <|file intro.txt>
    Paris in the the spring
    //           ^^^ repeated
    <|file outro.txt>
    So it is is, and that that is that.
    //       ^^ repeated
    //                    ^^^^ repeated


    """
}
