// These tests run the real main on a simulated machine.
import server/scenarios { becomes_true, run_command, start_command }

fn with_game(scene: fn()) { scenarios.run(main, autostart: false, scene) }

test "she answers each line as it's typed" with scenarios {
  with_game(() => {
    process = start_command("--seed 1")
    expect becomes_true(1s, () => process.stdout().contains("[ 12:00 am"))
    process.type_text("bicycle\n")
    expect becomes_true(1s, () => process.stdout().contains("[ 12:10 am"))
    process.type_text("quit\n")
    expect process.wait_for_exit(1s) == 0
  })
}

test "the game ends politely when the input does, whatever bytes it had" with scenarios {
  with_game(() => {
    result = run_command("", input: [0xff, 0, 0x1b, '\n', 0xc3])
    expect result.exit_code == 0 and result.stderr == ""
    expect result.stdout.contains("You slip away")
  })
}

test "a seed that isn't a number is refused" with scenarios {
  with_game(() => { expect run_command("--seed soon").exit_code == 2 })
}

const readme: Str = embed "../README.md"

test "the example in README.md runs as shown" with scenarios {
  rest = readme.cut_text("```text\n").1 else panic("no example")
  lines = rest.cut_text("\n```").0.lines()
  typed = lines.filter_map(line => line.strip_prefix("> "))
  printed = lines.filter(line => not line.starts_with("> "))
  expect typed.size == 4 and readme.contains("This is how `tmp/main --seed 7` goes on")
  with_game(() => {
    result = run_command("--seed 7", input: typed.join("\n") + "\n")
    expect result.stdout.contains(printed.join("\n"))
  })
}
