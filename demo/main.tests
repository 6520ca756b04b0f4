import system { FakeLog, FakeStdout }

test "the demo tells the story of the road" {
  var stdout = FakeStdout.new()
  code = with Console = edit stdout, Log = FakeLog.new() { main() }
  expect code == 0
  expect stdout.out.utf8_lossy() == """
    Hour 0, from back to front: car at km 0, bus at km 10, bike at km 30, truck at km 60
      hour 1/3: the car passes the bus at km 100/3
      hour 2/5: the car passes the bike at km 40
      hour 4/9: the bus passes the bike at km 370/9
    Hour 1, from back to front: bike at km 55, bus at km 80, car at km 100, truck at km 120
    The car stops for fuel.
    The order will next change at hour 9/7.
      hour 9/7: the bus passes the car at km 100
    Hour 3/2, from back to front: bike at km 135/2, car at km 100, bus at km 115, truck at km 150
    From km 100 to km 120: car, bus
    The car is ahead of 1 of the others.
    The bus will halt at km 122 for half an hour, and the car will leave at hour 2.
    The next step will be at hour 8/5.
      hour 8/5: the bus goes from 70 to 0 km/h at km 122
      hour 2: the car goes from 0 to 100 km/h at km 100
      hour 21/10: the bus goes from 0 to 70 km/h at km 122
      hour 5/2: the car passes the bus at km 150
    Hour 3, from back to front: bike at km 105, bus at km 185, car at km 200, truck at km 240

    """
}
