// The command line. What the command makes of its files is tested in tests/, by subject.
import server/scenarios { run_command, write_file }
import /tests/helpers/command { refusal }
import /tests/helpers/examples { example_drawing, good_part }

// Runs `scene` on a simulated machine that has the real main.
pub fn with_tool(scene: fn()) { scenarios.run(main, autostart: false, scene) }

test "a wrong command line never looks like a verdict" with scenarios {
  with_tool(() => {
    write_file("drawing", example_drawing)
    write_file("part", good_part)
    outcome = run_command(each("", "drawing", "drawing part part", "--jsno drawing part"))
    expect (outcome.exit_code, outcome.stdout) == (2, "")
  })
}

test "a file that's missing gets no verdict" with scenarios {
  with_tool(() => {
    write_file("drawing", example_drawing)
    expect run_command("drawing absent") == refusal("absent: no such file or folder")
  })
}
