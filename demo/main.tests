import system { FakeLog, FakeStdout }

test "the demo shows a repair, a quarantine and a damaged payload" {
  var stdout = FakeStdout.new()
  code = with Console = edit stdout, Log = FakeLog.new() { main() }
  expect code == 0
  expect stdout.out.utf8_lossy().trim_end() == """
    A stray write points the third temperature's link back at the first.
      patrol: repaired the forward link of slot 12, in list 0
      temperatures: 10C 11C 12C 13C 14C 15C 16C 17C 18C 19C 20C 21C
      pressures: 1013hPa 1009hPa 1005hPa
    Three pairs of headers are wiped, and two stretches could now go in either order.
      patrol: list 0 may be missing records after slot 9
      patrol: quarantined 2 records of list 0: the evidence supports two repairs
      patrol: quarantined 2 records of list 0: the evidence supports two repairs
      patrol: quarantined 1 record of list 0: too few links lead there
      patrol: quarantined 1 record of list 0: too few links lead there
      patrol: quarantined 1 record of list 0: too few links lead there
      patrol: quarantined 1 record of list 0: too few links lead there
      patrol: quarantined 1 record of list 0: too few links lead there
      patrol: quarantined 1 record of list 0: too few links lead there
      temperatures: 10C 21C
      pressures: 1013hPa 1009hPa 1005hPa
      rescued from quarantine: 11C 12C 13C 14C 15C 16C 17C 18C 19C 20C
    The logger goes on, and then a bit flips in the first temperature.
      patrol: the payload of slot 9, in list 0, is damaged
      temperatures: (damaged) 21C 22C
      pressures: 1013hPa 1009hPa 1005hPa
    """
}
