import system { FakeEnv, FakeLog, FakeStdout }

// Returns the exit code and what was printed.
fn run(arguments: Str) -> (u8, Text) {
  var stdout = FakeStdout.new()
  env = FakeEnv { arguments: arguments.words().map(word => "{word}") }
  code = with Console = edit stdout, Log = FakeLog.new(), Env = env { main() }
  (code, stdout.out.utf8_lossy())
}

test "a triangle gets one lamp" {
  expected = """
    A lamp at (0, 0) lights:
      (0, 0) (4, 0) (0, 3)
    One lamp would do anywhere in: (0, 0) (4, 0) (0, 3)

    """
  expect run("0,0 4,0 0,3") == (0, expected)
}

test "the picture of the gallery shows each lamp that the list has" {
  expect run("").1.count("A lamp at") == 4
  expect run("--svg").1.count("<circle") == 4
}

test "a room that's far from the origin is drawn in its own shape" {
  far = 1 << 62
  (_, drawn) = run("--svg {far},0 {far + 4},0 {far},4")
  expect drawn.contains(`<path d="M30.0,770.0 770.0,770.0 30.0,30.0Z" fill="none"/>`)
}

test "what isn't a room is refused" {
  expect run("0,0 4,4 4,0 0,4") == (1, "")
  expect run("0,0 4 0,4") == (2, "")
}
