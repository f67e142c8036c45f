import system { FakeLog, FakeStdout }

test "the demo prints the groups, and why two judgments were overruled" {
  var stdout = FakeStdout.new()
  code = with Console = edit stdout, Log = FakeLog.new() { main() }
  expect code == 0
  expect stdout.out.utf8_lossy().trim_end() == """
    Group: Jon Smith, John Smith, J. Smyth
    Group: Joan Smith
    Group: Ana Ruiz, Anna Ruiz, Ana Ruiz-Vega
    Group: Li Wei
    Cost: 30
    Overruled: John Smith and Joan Smith look the same (20), but
      Jon Smith and John Smith look the same (45)
      Jon Smith and Joan Smith are certainly different
    Overruled: Anna Ruiz and Ana Ruiz-Vega look different (10), but
      Ana Ruiz and Anna Ruiz look the same (40)
      Ana Ruiz and Ana Ruiz-Vega are certainly the same
    """
}
