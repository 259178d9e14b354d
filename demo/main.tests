import system { FakeLog, FakeStdout }

test "the demo prints a plan in which jobs wait and block" {
  var stdout = FakeStdout.new()
  code = with Console = edit stdout, Log = FakeLog.new() { main() }
  expect code == 0
  expect stdout.out.utf8_lossy() == """
    Job      plates   press    bindery
    Forms    0-5      5-25     25-35
    Tickets  5-10     25-35    35-60
    Manual   10-30    35-70    70-135
    Catalog  30-60    80-125   135-175
    Menus    150-160  160-175  175-195
    Posters  160-175  175-200  200-205

    10-25    Tickets waits for press
    30-35    Manual waits for press
    60-80    Catalog waits for press
    125-135  Catalog blocks press

    Finished at 205.
    As listed, the jobs would finish at 340.

    """
}
