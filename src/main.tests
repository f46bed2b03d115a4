// Tests of how the program runs. What it answers is checked word for word in cases/.
import sim
import tasks
import server/scenarios { becomes_true, check_concurrent, read_file, run_command, start_command }

test "it plays until quit or the end of the input" with scenarios {
  scenarios.run(main, autostart: false, () => {
    won = run_command("", input: "bruno a1 b1 b2 c2 d2\r\nada a2 b2 c2 d2")
    expect won.exit_code == 0 and won.stdout.contains("Everyone is across")

    left = run_command("", input: "quit\nlook\n")
    expect left.exit_code == 0 and left.stdout.ends_with("Safe travels.\n\n")
    expect run_command("--nonsense").exit_code == 2
  })
}

test "it answers each line as it's typed" with scenarios {
  scenarios.run(main, autostart: false, () => {
    process = start_command("", has_terminal: true)
    process.type_text("undo\n")
    expect becomes_true(1s, () => process.terminal_output().contains("nothing to undo"))
    process.type_text("quit\n")
    expect process.wait_for_exit(1s) == 0
  })
}

test "of two runs that save different bridges to one file, only one does" with scenarios {
  scenarios.run(main, autostart: false, () => {
    check_concurrent("", "", first_input: "save a.ice", second_input: "next\nsave a.ice")
  })
}

test "of two runs that save one game, the one that got further has the last word" with scenarios {
  scenarios.run(main, autostart: false, () => {
    sim.set_max_delay(20ms)  // A run that's kept waiting for two seconds gives up its save.
    inputs = ["save a.ice", "bruno a1 b1 b2 c2 d2\nsave a.ice"]
    _ = simulate(only: [], () => tasks.map(inputs, input => run_command("", input: input)))
    expect read_file("a.ice") is some(saved) and saved.ends_with("cross bruno a1 b1 b2 c2 d2\n")
  })
}
