import system { FakeLog, FakeStdout }

const readme: Str = embed "../README.md"

test "the shop's formula and its three edits are found" {
  var stdout = FakeStdout.new()
  code = with Console = edit stdout, Log = FakeLog.new() { main() }
  expect code == 0
  expect stdout.out.utf8_lossy().trim_end() == """
    56 prices come down to 21 entries.

    Base: 12.50
    Size: A4 ×1.4, A3 ×2.15, A2 ×3.3, A1 ×5.2
    Paper: Gloss ×1.12, Canvas ×1.85
    Delivery: Post ×1.1, Express ×1.35, Overseas ×1.6
    Where Size is A2 or A1, and Delivery is Overseas: ×1.2
    Round (ties away from zero) to a multiple of 0.05
    Where Size is A5, and Paper is Canvas: blank
    Exception: A4 / Canvas / Express is 4.37, but the formula gives 43.70 (perhaps a misplaced decimal point)
    Exception: A3 / Gloss / Post is 31.30, but the formula gives 33.10 (perhaps two digits swapped)
    Exception: A1 / Matte / Pickup is 59.95, but the formula gives 65.00
    """

  expect stdout.out.utf8_lossy().lines().all(line => readme.contains(line))
}
