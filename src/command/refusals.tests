// Designs that are rejected, and the advice that comes with them.
import server/scenarios { read_file, run_command }
import /src/main { with_tool }
import /src/ranges { Percentile }
import ./helpers { by_default, quick }

test "a rejected design leaves the file alone" with scenarios {
  (arguments, message) = each(
    (
      "--mach 81226988.86008777 --gamma 1.00000000000009 --lines 2",
      "the net is rejected, because characteristics 1 and 2 toward the axis cross.",
    ),
    ("--mach 15", "the net is rejected, because characteristic 1 toward the wall doesn't run"),
    ("--mach 5", "the net is too coarse, because its exit area is off by 12.17%."),
    ("--mach 2 --throat-radius 5000", "the net is too coarse for so long a throat."),
    ("--mach 2 --throat-height 1e-7", "two wall points are less than 0.000001 mm apart."),
    ("--mach 2 --throat-height 1e-5", "rounding to 0.000001 mm spoils the exit's area."),
  )
  with_tool(() => {
    result = run_command("{quick} {arguments} 800")
    expect result.exit_code == 3 and result.stdout == ""
    expect result.stderr.starts_with("nozzle: {message}")
    expect read_file("wall.csv") == "an earlier design\n"
  })
}

test "a net that leans upstream is rejected, with the advice to round its throat" with scenarios {
  design = "{by_default} --mach 6.8 --gamma 1.1"
  with_tool(() => {
    result = run_command("{design} 1e9")
    expect result.exit_code == 3 and result.stdout == ""
    expect result.stderr.ends_with(
      "run downstream. Try a larger --throat-radius, more --lines or a lower --mach.\n"
    )
    expect run_command("{design} --throat-radius 100 1e9").exit_code == 0
  })
}

// From Mach 6 to 6.8, with a gamma from 1.05 to 1.1, the walls are steep enough for lines of either
// family to lean upstream.
test "taking a steep net's advice gets it accepted, without giving up its speed" (
  speed: Percentile,
  stiffness: Percentile,
  roundness: Percentile,
) with scenarios {
  gas_options = "--mach {6.0 + F64(speed) * 0.008} --gamma {1.05 + F64(stiffness) * 0.0005}"
  design = "{by_default} {gas_options} --lines 40 --throat-radius {F64(roundness - 1) / 50.0} 1e15"
  with_tool(() => {
    refusal = run_command(design)
    expect refusal.exit_code == 3

    lines = if refusal.stderr.contains("more --lines") { "--lines 100" } else { "" }
    radius = if refusal.stderr.contains("larger --throat-radius") {
      "--throat-radius 400"
    } else {
      ""
    }

    expect run_command("{design} {lines} {radius}").exit_code == 0
  })
}
