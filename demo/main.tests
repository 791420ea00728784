import system { FakeEnv, FakeLog, FakeStdout }

// Returns the exit code and what was printed.
fn run(arguments: Str) -> (u8, Text) {
  var stdout = FakeStdout.new()
  env = FakeEnv { arguments: arguments.words().map(word => "{word}") }
  code = with Console = edit stdout, Log = FakeLog.new(), Env = env { main() }
  (code, stdout.out.utf8_lossy())
}

// Returns the exit code and what was logged. Nothing may be printed.
fn complain(arguments: Str) -> (u8, List<Text>) {
  var stdout = FakeStdout.new(), log = FakeLog.new()
  env = FakeEnv { arguments: arguments.words().map(word => "{word}") }
  code = with Console = edit stdout, Log = edit log, Env = env { main() }
  expect stdout.out.is_empty()
  (code, log.lines)
}

test "a triangle gets one lamp" {
  expected = """
    A lamp at (0, 0) lights:
      (0, 0) (4, 0) (0, 3)
    One lamp would do anywhere in: (0, 0) (4, 0) (0, 3)

    """
  expect run("0,0 4,0 0,3") == (0, expected)
}

test "the picture of the gallery shows each lamp that the list has" {
  expect run("").1.count("A lamp at") == 3
  expect run("--svg").1.count("<circle") == 3
}

test "a room that's far from the origin is drawn in its own shape" {
  far = 1 << 62
  (_, drawn) = run("--svg {far},0 {far + 4},0 {far},4")
  expect drawn.contains(`<path d="M30.0,770.0 770.0,770.0 30.0,30.0Z" fill="none"/>`)
}

// The rooms below stay within Int's range when they're moved this far.
type Shift = Int where Int.min_value() + 20 <= it <= Int.max_value() - 20

fn picture_of(outline: Str, right: Shift, up: Shift) -> (u8, Text) {
  moved = outline.words().map(word => {
    corner = parse_corner(word) else panic("the outline has only corners")
    "{corner.x + right},{corner.y + up}"
  })

  run("--svg " + moved.join(" "))
}

test "a room has the same picture wherever it is" (right: Shift, up: Shift) {
  // They have several lamps, a region with fractions for corners, and a lamp at a fraction.
  for outline in [gallery, "0,0 7,0 7,2 3,3 1,8 0,8", "2,2 4,4 -1,2 -3,4 -1,-1 -3,-3 2,-1 4,-3"] {
    expect picture_of(outline, right, up) == (0, picture_of(outline, 0, 0).1)
  }
}

test "what isn't a room is refused" {
  expect run("0,0 4,4 4,0 0,4") == (1, "")
  expect run("0,0 4 0,4") == (2, "")
}

const square_round_a_pillar = "0,0 10,0 10,10 0,10 pillar 4,4 6,4 6,6 4,6"

test "a room with a pillar lists its 8 triangles, and has no place for a single lamp" {
  (code, listed) = run(square_round_a_pillar)
  expect code == 0 and listed.count("\n  (") == 8
  expect listed.ends_with("No single lamp would do.\n")
}

test "the picture shows each pillar as solid" {
  (_, drawn) = run("--svg {square_round_a_pillar} pillar 1,1 1,2 2,1")
  expect drawn.contains(
    `<path d='M326.0,326.0 474.0,326.0 474.0,474.0 326.0,474.0Z' fill='white'/>`
  )
  expect drawn.contains(`<path d='M104.0,696.0 104.0,622.0 178.0,696.0Z' fill='white'/>`)
}

test "a pillar's refusal is reported like any other" {
  (pillar, reason) = each(
    ("", "the 2nd pillar needs at least three different corners"),
    ("20,20 22,20 20,22", "the 2nd pillar is outside the outline or inside another pillar"),
    ("10,5 8,6 8,4", "the wall from (10, 0) to (10, 10) meets the wall from (8, 4) to (10, 5)"),
  )

  expect complain("{square_round_a_pillar} pillar {pillar}")
    == (1, ["that isn't a room: \"{reason}\""])
}

test "a word that isn't a corner is a mistake in the arguments" {
  expect complain("0,0 6,0 x,2") == (2, ["\"x,2\" isn't a corner, such as 3,-4"])
}

test "the word for a pillar needs corners after it" {
  expect complain("0,0 9,0 0,9 pillar")
    == (1, ["that isn't a room: \"the 1st pillar needs at least three different corners\""])
}
