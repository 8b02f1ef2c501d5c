// These tests run the real main on a simulated machine.
import server/scenarios { becomes_true, run_command, start_command }

fn with_terminal(scene: fn()) { scenarios.run(main, autostart: false, scene) }

test "each line is answered before the next is typed" with scenarios {
  with_terminal(() => {
    process = start_command("--seed 1")
    expect becomes_true(1s, () => process.stdout().ends_with("You have $20.00.\n"))
    process.type_text("buy 6 pencils\n")
    expect becomes_true(
      1s,
      () => process.stdout().ends_with("Bought 6 pencils for $3.00. You have $17.00.\n"),
    )
    process.type_text("quit\n")
    expect process.wait_for_exit(1s) == 0
  })
}

test "the season ends after day 30, or when the input does" with scenarios {
  with_terminal(() => {
    whole = run_command("--seed 1", input: "next\n".repeat(31))
    expect whole.exit_code == 0 and whole.stdout.count("=== Day") == 30
    expect whole.stdout.count("You close with $20.00") == 1
    expect run_command("--seed 1", input: "next").stdout
      == run_command("--seed 1", input: "next\nquit\n").stdout
  })
}

test "a seed has to be a number, and is chosen if it's left out" with scenarios {
  with_terminal(() => {
    expect run_command("--seed soon").exit_code == 2
    expect run_command("").stdout.starts_with("THE MILLION DOLLAR PENCIL (season ")
  })
}
