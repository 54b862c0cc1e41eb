// These tests run the real main on a simulated machine.
import server/scenarios { becomes_true, run_command, start_command }

fn with_tool(scene: fn()) { scenarios.run(main, autostart: false, scene) }

test "each line is answered before the next is typed" with scenarios {
  with_tool(() => {
    process = start_command("--seed 1")
    expect becomes_true(1s, () => process.stdout().contains("Round 1 of 3"))
    process.type_text("menu\n")
    expect becomes_true(1s, () => process.stdout().contains("winter squash"))
    process.type_text("quit\n")
    expect process.wait_for_exit(1s) == 0
  })
}

test "the options in the title replay the same puzzle" with scenarios {
  with_tool(() => {
    first = run_command(each("", "--night quiet", "--night bad", "--noisy"))
    (_, some(rest)) = first.stdout.cut('(') else panic("the title has the options")
    expect first.exit_code == 0 and first.stdout.contains("Nood gight")
    expect run_command(rest.cut(')').0) == first
  })
}

test "a wrong option exits with 2, and says what was wrong" with scenarios {
  with_tool(() => {
    (options, blamed) =
      each(("--night awful", "--night"), ("--seed x", "--seed"), ("extra", "operands"))
    result = run_command(options)
    expect result.exit_code == 2 and result.stdout == ""
    expect result.stderr.contains(blamed)
  })
}

test "the night is busy unless another is asked for" with scenarios {
  with_tool(() => {
    expect run_command("--seed 1") == run_command("--night busy --seed 1")
  })
}

test "nothing is read once the night is over, and the exit code is 0" with scenarios {
  with_tool(() => {
    won = "hash browns scotch broth\nsweet potatoes snow peas\nwild rice baked beans\n"
      + "deacle jart tam troughnuts\n"
    (input, last_words) = each(
      (won, "try --night busy."),
      ("give up\n", "He says:  treacle tart, jam doughnuts"),
      ("quit\n", "Nood gight!\""),
    )
    result = run_command("--night quiet --seed 1", input: "{input}hint\n")
    expect result.exit_code == 0 and result.stdout.ends_with("{last_words}\n\n")
  })
}

test "without a seed, the puzzle changes from run to run" with scenarios {
  with_tool(() => {
    first = run_command("")
    expect run_command("") != first or run_command("") != first
  })
}
