// The layers and the trench walls, as the command prints them.
import server/scenarios { CommandResult, run_command }
import ../main { with_tool }

const ends_forward: Str = embed "../../test/expected/layers_ends_forward.txt"
const ends_near_start: Str = embed "../../test/expected/layers_ends_near_start.txt"
const backward: Str = embed "../../test/expected/layers_backward.txt"
const six_slips: Str = embed "../../test/expected/layers_six_slips.txt"

fn to_and_fro(strokes: [Int]) -> Text {
  "blocks 1\ntrench on 1\n" + strokes.map(stroke => "crank {stroke}mm over 1min\n").join("")
}

test "the layers and the wall of a block that's cranked to and fro" with scenarios {
  (input, expected) = each(
    (to_and_fro([260, -280, 230, -330, 220]), ends_forward),
    (to_and_fro([110, -180, 150, -110]), ends_near_start),
  )
  with_tool(() => {
    expect run_command("--only layers", input: input) == CommandResult { stdout: expected }
  })
}

test "the layers and the wall of a block that only goes one way" with scenarios {
  (input, expected) = each(
    ("blocks 1\ntrench on 1\ncrank -200mm at 27mm/y\n", backward),
    ("blocks 4 link 70N/m grip 3N\nblock 3 grip 5N\ntrench on 1\ncrank 85mm over 1h\n", six_slips),
  )
  with_tool(() => {
    expect run_command("--only layers", input: input) == CommandResult { stdout: expected }
  })
}
