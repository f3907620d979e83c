// The file of coordinates: what's in it, and what's left if it can't be saved.
import server/scenarios {
  CommandResult, check_all_or_nothing, check_concurrent, read_file, run_command,
}
import /src/contour
import /src/main { with_tool }
import ./helpers { characteristic_ends, figure_after, quick, written_points }

test "the coordinates are written" with scenarios {
  with_tool(() => {
    expect run_command("{quick} --mach 2 800").exit_code == 0
    expect read_file("wall.csv") == """
      x_mm,y_mm,characteristic
      0.000000,5.000000,
      5.719042,6.324263,1
      8.819377,6.985789,2
      12.766722,7.656590,3
      17.831445,8.199646,4
      24.129078,8.428137,5

      """
  })
}

test "the throat's radius is twice its height unless it's given" with scenarios {
  with_tool(() => {
    expect run_command("{quick} --mach 2 --throat-radius 20 800").exit_code == 0
    expect run_command(
      "--mach 2 --throat-height 10 --width 25 --lines 5 -o usual.csv 800"
    ).exit_code == 0
    expect read_file("usual.csv") is some(text) and read_file("wall.csv") == text

    point = written_points()[40]
    expect contour.as_float(point.x).hypot(contour.as_float(point.y) - 25.0).is_near(20.0, 1e-5)
  })
}

test "the wall scales with the throat's height, and the mass flow with its area" with scenarios {
  (scale, width) = each((0.25, 40.0), (3.0, 7.0))
  radius = each("", "--throat-radius {20.0 * scale}")
  with_tool(() => {
    expect run_command("{quick} --mach 2 --throat-radius 20 800").exit_code == 0
    usual = characteristic_ends()

    sizes = "--throat-height {10.0 * scale} --width {width} {radius}"
    result = run_command("--mach 2 --lines 5 {sizes} -o wall.csv 800")
    scaled = characteristic_ends()
    for at, point in usual {
      expect F64(scaled[at].x).is_near(F64(point.x) * scale, 2e-6)
      expect F64(scaled[at].y).is_near(F64(point.y) * scale, 2e-6)
    }

    // Fliegner's formula.
    choked = 0.04041 * 800e3 / 293.15.sqrt() * 10.0 * scale * width / 1e6
    expect figure_after(result.stdout, "\n800 ").is_near(choked, choked * 1e-3)
  })
}

test "a file that can't be written is reported" with scenarios {
  with_tool(() => {
    expect run_command("{quick} --mach 2 --out missing/wall.csv 800") == CommandResult {
      exit_code: 4,
      stderr: "nozzle: the output wasn't written: \"missing/wall.csv\": no such file or folder\n",
    }
  })
}

test "whatever fails, half a wall is never left to be cut" with scenarios {
  with_tool(() => check_all_or_nothing("{quick} --mach 2 800"))
}

test "two runs at once don't mix their walls" with scenarios {
  with_tool(() => check_concurrent("{quick} --mach 2 800", "{quick} --mach 1.5 800"))
}
