import system { FakeLog, FakeStdout }

test "the demo prints its tour" {
  var stdout = FakeStdout.new()
  code = with Console = edit stdout, Log = FakeLog.new() { main() }
  expect code == 0
  expect stdout.out.utf8_lossy() == """
    one thousand forty-two
    one thousand forty-second
    1042nd
    doscientas treinta y una páginas
    21100 by cardinal, row 2000 (line 44): "veintiún mil cien"
      quotient 21 by cardinal @short, exception 21 (line 28): "veintiún"
      remainder 100 by cardinal, exception 100 (line 40): "cien"
    MCMXCIV: 1994
    IIII: no number is spelled that way
    Twelve hundred and five: one thousand two hundred five
    two hundred Fourty five: "Fourty five" isn't understood
    line 2: there's no set named digit
    circular rules for 10: cardinal (line 3) -> teens (line 5) -> cardinal

    """
}
