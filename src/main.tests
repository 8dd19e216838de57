// These tests run the real main on a simulated machine.
import server/scenarios { CommandResult, run_command, start_command }

const motor = "controller = [1.5 -1.2] / [1 -1]\nplant = [0.1] / [1 -0.9]\n"

fn with_tool(scene: fn()) {
  scenarios.run(main, autostart: false, files: [("motor.loop", motor)], scene)
}

fn refused(message: Str) -> CommandResult {
  CommandResult { exit_code: 2, stderr: "loopbits: {message}\n" }
}

test "a file, a dash and no operand all give the same answer" with scenarios {
  with_tool(() => {
    expect run_command("motor.loop") == CommandResult { stdout: "stable\n" }
    expect run_command("-", input: motor) == run_command("motor.loop")
    expect run_command("", input: motor) == run_command("motor.loop")
  })
}

test "a loop on the edge isn't stable" with scenarios {
  with_tool(() => {
    expect run_command("", input: "controller = [2] / [1] plant = [1] / [1 -1]")
      == CommandResult { exit_code: 1, stdout: "not stable\n" }
  })
}

test "bad input ends with 2, and says where" with scenarios {
  with_tool(() => {
    expect run_command("x") == refused("\"x\": no such file or folder")
    expect run_command("", input: "\nplant = 1") == refused("line 2, column 9: expected `[`")
  })
}

test "lost output ends with 3" with scenarios {
  with_tool(() => {
    process = start_command("motor.loop")
    process.close_output()
    expect process.wait_for_exit(1m) == 3
  })
}
