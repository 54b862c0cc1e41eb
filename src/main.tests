// These tests run the real main on a simulated machine.
import server/scenarios { becomes_true, run_command, start_command }

fn with_tool(scene: fn()) { scenarios.run(main, autostart: false, scene) }

test "each line is answered before the next is typed" with scenarios {
  with_tool(() => {
    process = start_command("--seed 1")
    expect becomes_true(1s, () => process.stdout().contains("Round 1 of 3"))
    process.type_text("menu\n")
    expect becomes_true(1s, () => process.stdout().contains("winter squash"))
    process.type_text("quit\n")
    expect process.wait_for_exit(1s) == 0
  })
}

test "the options in the title replay the same puzzle" with scenarios {
  with_tool(() => {
    first = run_command(each("", "--night quiet", "--night bad"))
    (_, some(rest)) = first.stdout.cut('(') else panic("the title has the options")
    expect first.exit_code == 0 and first.stdout.contains("Nood gight")
    expect run_command(rest.cut(')').0) == first
  })
}

test "a wrong option exits with 2" with scenarios {
  with_tool(() => {
    result = run_command(each("--night awful", "--seed x", "extra"))
    expect result.exit_code == 2 and result.stdout == ""
  })
}
