// These tests run the real main on a simulated machine.
import server/scenarios {
  CommandResult, check_all_or_nothing, check_concurrent, read_file, run_command,
}

// The options that most cases share.
const bench = "--throat-height 10 --lines 5 --out wall.csv"

fn with_tool(scene: fn()) {
  scenarios.run(main, autostart: false, files: [("wall.csv", "an earlier design\n")], scene)
}

test "the coordinates are written" with scenarios {
  with_tool(() => {
    expect run_command("{bench} --mach 2").exit_code == 0
    expect read_file("wall.csv") == """
      x_mm,y_mm,characteristic
      0.000000,5.000000,
      5.719042,6.324263,1
      8.819377,6.985789,2
      12.766722,7.656590,3
      17.831445,8.199646,4
      24.129078,8.428137,5

      """
  })
}

test "a rejected design leaves the file alone" with scenarios {
  (arguments, message) = each(
    ("--mach 15", "the net is rejected, because characteristic 1 toward the wall doesn't run"),
    ("--mach 5", "the net is too coarse, because its exit area is off by 12.17%."),
    ("--mach 2 --throat-height 1e-7", "two wall points are less than 0.000001 mm apart."),
  )
  with_tool(() => {
    result = run_command("{bench} {arguments}")
    expect result.exit_code == 3 and result.stdout == ""
    expect result.stderr.starts_with("nozzle: {message}")
    expect read_file("wall.csv") == "an earlier design\n"
  })
}

test "a number out of range is refused by its option's name" with scenarios {
  (option, value) = each(
    ("--mach", "1"),
    ("--mach", "nan"),
    ("--gamma", "1"),
    ("--throat-height", "0"),
    ("--throat-height", "1e999"),
    ("--lines", "1"),
    ("--lines", "1001"),
  )
  with_tool(() => {
    result = run_command("{bench} --mach 2 {option} {value}")
    expect result.exit_code == 2 and result.stderr.starts_with("nozzle: {option}")
  })
}

test "a file that can't be written is reported" with scenarios {
  with_tool(() => {
    expect run_command("{bench} --mach 2 --out missing/wall.csv") == CommandResult {
      exit_code: 4,
      stderr: "nozzle: the coordinates weren't written: \"missing/wall.csv\": no such file or folder\n",
    }
  })
}

test "whatever fails, half a wall is never left to be cut" with scenarios {
  with_tool(() => check_all_or_nothing("{bench} --mach 2"))
}

test "two runs at once don't mix their walls" with scenarios {
  with_tool(() => check_concurrent("{bench} --mach 2", "{bench} --mach 1.5"))
}
