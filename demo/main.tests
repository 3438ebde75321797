import system { FakeLog, FakeStdout }

test "the demo joins the sources, refuses the foreman and sizes a batch" {
  var stdout = FakeStdout.new()
  code = with Console = edit stdout, Log = FakeLog.new() { main() }
  expect code == 0
  expect stdout.out.utf8_lossy() == """
    Nothing links the water to the rest yet:
      sand : cement : gravel = 3 : 1 : 5
      water : dye = 10 : 1
    Now something does:
      sand : cement : gravel : water : dye = 60 : 20 : 100 : 10 : 1
    Refused:
      the foreman says gravel : cement = 4 : 1, but the quarry says gravel : sand = 5 : 3, and the bag says sand : cement = 3 : 1, which makes gravel : cement = 5 : 1
    For a 25 kg bag of cement:
      75 kg of sand
      25 kg of cement
      125 kg of gravel
      25/2 kg of water
      5/4 kg of dye
    The largest batch in whole kg, limited by sand:
      360 kg of sand, leaving 40
      120 kg of cement, leaving 30
      600 kg of gravel, leaving 300
      60 kg of water, leaving 440
      6 kg of dye, leaving 4

    """
}
