// These tests run the real main on a simulated machine.
import server/scenarios { becomes_true, run_command, start_command }

test "she trots about until she's told to quit" with scenarios {
  scenarios.run(main, autostart: false, () => {
    played = run_command("", input: "north\ngo mill\nwest\nquit\ngo green\n")
    expect played.exit_code == 0
    expect played.stdout.lines().filter(line => line.starts_with("THE "))[1..]
      == ["THE STATION", "THE COTTAGES", "THE MILL"]
    expect played.stdout.contains("in open country")
  })
}

test "the end of the input ends the game quietly" with scenarios {
  scenarios.run(main, autostart: false, () => {
    played = run_command("", input: "")
    expect played.exit_code == 0 and played.stderr == ""
  })
}

test "the seed that it prints plays the same morning again" with scenarios {
  scenarios.run(main, autostart: false, () => {
    input = "north\nfollow\nsniff\nthink\n"
    first = run_command("", input: input).stdout
    seed = (first.cut_text("--seed ").1 else "").cut('.').0
    expect run_command("--seed {seed}", input: input).stdout == first
    expect not first.contains("\n\n\n") and first.lines().all(line => line.size <= 76)
  })
}

test "a seed that isn't a number is refused" with scenarios {
  scenarios.run(main, autostart: false, () => {
    played = run_command("--seed dog", input: "")
    expect played.exit_code == 2 and played.stdout == "" and played.stderr.contains("seed")
  })
}

test "it prints every word of the game's replies, and no prompt into a pipe" with scenarios {
  scenarios.run(main, autostart: false, () => {
    lines = ["greet", "", "north", "sniff", "help", "think", "quit"]
    var game = Game(3)
    var said = game.opening()
    for line in lines { said.append(game.act(command.parse(line))) }
    expected = "{said.join(" ")} (To play this morning again, add --seed 3.)"
    played = run_command("--seed 3", input: lines.join("\n"))
    expect played.stdout.words().list() == expected.words().list()
  })
}

test "on a terminal it prompts, and answers each line as it's typed" with scenarios {
  scenarios.run(main, autostart: false, () => {
    played = start_command("--seed 3", has_terminal: true)
    expect becomes_true(1s, () => played.terminal_output().ends_with("> "))
    played.type_text("north\n")
    expect becomes_true(1s, () => played.terminal_output().count("> ") == 2)
    expect played.terminal_output().contains("THE COTTAGES")
    played.type_text("quit\n")
    expect played.wait_for_exit(1s) == 0
  })
}
