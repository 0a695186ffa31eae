// These tests run the real main on a simulated machine.
import server/scenarios { run_command }

test "she trots about until she's told to quit" with scenarios {
  scenarios.run(main, autostart: false, () => {
    played = run_command("", input: "north\ngo mill\nwest\nquit\ngo green\n")
    expect played.exit_code == 0
    expect played.stdout.lines().filter(line => line.starts_with("THE "))[1..]
      == ["THE STATION", "THE COTTAGES", "THE MILL"]
    expect played.stdout.contains("in open country")
  })
}

test "the end of the input ends the game quietly" with scenarios {
  scenarios.run(main, autostart: false, () => {
    played = run_command("", input: "")
    expect played.exit_code == 0 and played.stderr == ""
  })
}

test "the seed that it prints plays the same morning again" with scenarios {
  scenarios.run(main, autostart: false, () => {
    input = "north\nfollow\nsniff\nthink\n"
    first = run_command("", input: input).stdout
    seed = (first.cut_text("--seed ").1 else "").cut('.').0
    expect run_command("--seed {seed}", input: input).stdout == first
    expect not first.contains("\n\n\n") and first.lines().all(line => line.size <= 76)
  })
}
