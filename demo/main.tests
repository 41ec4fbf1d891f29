import system { FakeLog, FakeStdout }

test "the demo prints its searches and refusals" {
  var stdout = FakeStdout.new()
  code = with Console = edit stdout, Log = FakeLog.new() { main() }
  expect code == 0
  expect stdout.out.utf8_lossy().lines() == [
    "pets: nap.jpg, rex.jpg, tom.jpg",
    "  narrow by: cat (2), dog (2), outdoors (2), beach (1), indoors (1), terrier (1)",
    "pets outdoors: rex.jpg, tom.jpg",
    "  narrow by: outdoors (2), beach (1), cat (1), dog (1), terrier (1)",
    "no pets: dunes.jpg",
    "  narrow by: beach (1), outdoors (1)",
    "refused: item rex.jpg can't be both indoors and outdoors, which exclude each other in setting",
    "refused: item tom.jpg can't be both indoors and outdoors, which exclude each other in setting",
    "dogs: nap.jpg",
    "  narrow by: cat (1), dog (1), indoors (1)",
  ]
}
