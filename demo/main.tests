import system { FakeLog, FakeStdout }

test "the demo shows a loop, two plans and an impossible request" {
  var stdout = FakeStdout.new()
  code = with Console = edit stdout, Log = FakeLog.new() { main() }
  expect code == 0
  expect stdout.out.utf8_lossy() == """
    Two shifts won't do, as these clash in a ring: cut, drill, weld

    Urgent: nothing
      Put off weld. No plan puts off fewer.
      Day:   cut, paint, pack
      Night: drill, polish

    Urgent: weld
      Put off drill, polish. No plan puts off fewer.
      Day:   cut, paint, pack
      Night: weld

    Urgent: weld, paint, polish
      These urgent jobs clash in a ring: weld, paint, polish

    Cut by day, polish by night, and drill and pack on one shift
      Even without welding, these can't all be done: cut, drill, pack, polish
      Put off drill, weld. Any plan puts off 2 or more.
      Day:   cut, paint, pack
      Night: polish

    """
}
