// These tests run the real main on a simulated machine.
import server/scenarios { CommandResult, read_file, run_command }

fn with_tool(scene: fn()) { scenarios.run(main, autostart: false, scene) }

fn refusal(exit_code: Int, message: Str) -> CommandResult {
  CommandResult { exit_code, stderr: "dropquote: {message}\n" }
}

test "the saying comes from an argument or standard input, and is printed or saved" with scenarios {
  with_tool(() => {
    printed = run_command("'Be kind.' --width 3")
    expect printed.exit_code == 0 and printed.stdout.contains(">Be kind.</text>")
    expect run_command("--width 3", input: "Be\nkind.\n") == printed
    expect run_command("'Be kind.' --width 3 -o a.svg") == CommandResult { ..printed, stdout: "" }
    expect read_file("a.svg") == printed.stdout
  })
}

test "a saying that can't make a puzzle is refused" with scenarios {
  with_tool(() => {
    expect run_command("'1 2 3' --width 2") == refusal(1, "the saying has no letters")
    expect run_command("--width 2", input: [0xff]) == refusal(1, "the saying isn't UTF-8")
    expect run_command("--width 2", input: "a\u{1}")
      == refusal(1, "the saying has a character that can't be printed: U+0001")
    expect run_command("Hi --width 3")
      == refusal(1, "the saying has too few squares for a width of 3")
  })
}

test "a wrong option exits with 2, and a failed save with 3" with scenarios {
  with_tool(() => {
    expect run_command("Hi --width 0").exit_code == 2
    expect run_command("Hi --width 1 -o no/a.svg")
      == refusal(3, "the puzzle couldn't be written: \"no/a.svg\": no such file or folder")
  })
}
