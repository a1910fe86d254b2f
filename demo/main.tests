import system { FakeLog, FakeStdout }

test "the demo's chunk widens for the mine, and narrows as it's dug away" {
  var stdout = FakeStdout.new()
  with Console = edit stdout, Log = FakeLog.new() { main() }
  printed = stdout.out.utf8_lossy()
  expect printed.lines().filter(line => line.contains("materials")) == [
    "Generated                materials: 6, bits a voxel: 3, bytes: 24,784",
    "Dug a mine               materials: 9, bits a voxel: 4, bytes: 33,012",
    "Quarried to the depths   materials: 4, bits a voxel: 3, bytes: 24,760",
    "Mined the last 168 iron  materials: 1, bits a voxel: 0, bytes: 148",
  ]
}
