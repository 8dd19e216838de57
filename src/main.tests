// These tests run the real main on a simulated machine.
import server/scenarios { CommandResult, run_command, start_command }

const servo_bytes: [u8] = embed "../examples/servo.loop"
const servo = servo_bytes.utf8_lossy()
const cascade_bytes: [u8] = embed "../examples/cascade.loop"
const cascade = cascade_bytes.utf8_lossy()
const motion_bytes: [u8] = embed "../examples/motion.loop"
const motion = motion_bytes.utf8_lossy()

fn with_tool(scene: fn()) {
  scenarios.run(main, autostart: false, files: [("servo.loop", servo)], scene)
}

fn refused(message: Str) -> CommandResult {
  CommandResult { exit_code: 2, stderr: "loopbits: {message}\n" }
}

test "a file, a dash and no operand all give the same answer" with scenarios {
  with_tool(() => {
    expect run_command("servo.loop").stdout.contains("Passing widths: 15-32\n")
    expect run_command("-", input: servo) == run_command("servo.loop")
    expect run_command("", input: servo) == run_command("servo.loop")
  })
}

test "the README's example" with scenarios {
  expected = """
        Required decay rate: below 0.997 per sample

        width  fraction  verdict     decay rate
        exact         -  passes      < 0.996625
           12         8  not stable
           13         9  not stable
           14        10  not stable
           15        11  passes      < 0.995059
           16        12  too slow    < 0.998285
           17        13  passes      < 0.995047
           18        14  passes      < 0.996225
           24        20  passes      < 0.996631

        Passing widths: 15,17-18,24
        Recommended: 15 bits, with 11 fraction bits
        controller = [4937 -9714 4778] / [2048 -3725 1677]

        """
  with_tool(() => {
    expect run_command("servo.loop --widths 12-18,24 --decay 0.997")
      == CommandResult { stdout: expected }
  })
}

test "the recommended controller, pasted back, has the bound that its width had" with scenarios {
  with_tool(() => {
    lines = run_command("servo.loop -w 17").stdout
    controller = lines.lines().last() else panic("there's a report")
    again = run_command("-w 2", input: "{controller} plant = [198e-6 196e-6] / [1 -1.9693 0.9695]")
    expect lines.contains("   17        13  passes      < 0.995047\n")
    expect again.stdout.contains("exact         -  passes      < 0.995047\n")
  })
}

test "a loop on the edge never passes, and the exit code is 1" with scenarios {
  expected = """
    Required decay rate: below 1 per sample

    width  fraction  verdict     decay rate
    exact         -  not stable
        2         -  overflows
       64        61  not stable

    No tested width passes.

    """
  with_tool(() => {
    expect run_command("-w 64,2", input: "controller = [2] / [1] plant = [1] / [1 -1]")
      == CommandResult { exit_code: 1, stdout: expected }
  })
}

test "rounding can leave a loop with no solution" with scenarios {
  with_tool(() => {
    output = run_command("-w 4,8", input: "controller = [-0.99] / [1] plant = [1 0] / [1 0]").stdout
    expect output.contains("    4         3  ill-posed\n    8         7  passes      < 0.000001\n")
  })
}

test "a controller that rounds to nothing comes with a warning" with scenarios {
  faint = "controller = [0.01] / [1] plant = [1] / [1 -0.5]"
  expected = """
    Recommended: 4 bits, with 3 fraction bits
    Warning: the numerator is zero at this width, so the controller does nothing.
    controller = [0] / [8]

    """
  with_tool(() => {
    expect run_command("-w 4,8", input: faint).stdout.ends_with(expected)
    expect not run_command("-w 8", input: faint).stdout.contains("Warning")
  })
}

test "a bad option ends with 2" with scenarios {
  with_tool(() => {
    expect run_command("servo.loop -w 1")
      == refused("--widths must list widths from 2 to 65535, as in 8,12-16 (see --help)")
    expect run_command("servo.loop -d 1.5") == refused(
      "--decay must be a number above 0 and at most 1, with any exponent from -9999 to 9999 (see --help)"
    )
  })
}

test "bad input ends with 2, and says where" with scenarios {
  with_tool(() => {
    expect run_command("x") == refused("\"x\": no such file or folder")
    expect run_command("", input: "\nplant = 1") == refused("line 2, column 9: expected `[`")
  })
}

// A gain of 0.5 leaves the pole at 1.05. A gain of 5 would move it to 0.6.
test "a gain with a decimal comma isn't taken for another gain" with scenarios {
  plant = "plant = [0.1] / [1 -1.1]"
  with_tool(() => {
    expect run_command("-w 8", input: "controller = [0.5] / [1] {plant}").exit_code == 1
    expect run_command("-w 8", input: "controller = [0,5] / [1] {plant}")
      == refused("line 1, column 15: `0,5` is ambiguous: write `0.5` or `0, 5`")
  })
}

// Read as z + 200.5, this plant would pass.
test "a gain with a thousands separator isn't taken for two coefficients" with scenarios {
  source = "controller = [2] / [1]\nplant = [1,200.5] / [1000 -900]\n"
  with_tool(() => {
    expect run_command("--widths 8", input: source.replace(",", "")).exit_code == 1
    expect run_command("--widths 8", input: source)
      == refused("line 2, column 10: `1,200.5` is ambiguous: write `1200.5` or `1, 200.5`")
  })
}

test "commas that can't be inside one number separate a list" with scenarios {
  source = """
    controller = [0.25] / [1]
    plant = [1, 200.5] / [1000,-900] * [0,100,200] / [1000, 0] * [1,200.5,3] / [1000,-180,81]

    """
  expected = """
    Required decay rate: below 1 per sample

    width  fraction  verdict     decay rate
    exact         -  passes      < 0.895868
        8         7  passes      < 0.895868

    Passing widths: 8
    Recommended: 8 bits, with 7 fraction bits
    controller = [32] / [128]

    """
  with_tool(() => {
    expect run_command("--widths 8", input: source) == CommandResult { stdout: expected }
  })
}

test "a comment that ends with a bare CR doesn't hide the next coefficient" with scenarios {
  source = "controller = [0.1] / [1]\nplant = [1] / [1 # a0\r -1.9 # a1\n 0.2]\n"
  with_tool(() => {
    expect run_command("-w 8", input: source).stdout.contains("    8         7  not stable\n")
  })
}

test "lost output ends with 3" with scenarios {
  with_tool(() => {
    process = start_command(each("servo.loop", "servo.loop -w 2", "--help", "servo.loop -h"))
    process.close_output()
    expect process.wait_for_exit(1m) == 3
  })
}

test "a plant's factor needn't be causal by itself" with scenarios {
  source = "controller = [0.3] / [1]\nplant = [1 -0.5] / [1]*[0.5] / [1 -0.9]*[1] / [1 -0.2]\n"
  expected = """
    Required decay rate: below 0.83 per sample

    width  fraction  verdict     decay rate
    exact         -  passes      < 0.822312
        3         2  too slow    < 0.834136
        8         7  passes      < 0.823037

    Passing widths: 8
    Recommended: 8 bits, with 7 fraction bits
    controller = [38] / [128]

    """
  with_tool(() => {
    expect run_command("--widths 3,8 --decay 0.83", input: source)
      == CommandResult { stdout: expected }
  })
}

test "each section has its own binary point" with scenarios {
  expected = """
    Required decay rate: below 0.999 per sample

    width  fraction  verdict     decay rate
    exact         -  passes      < 0.997754
       15  11/13/13  not stable
       16  12/14/14  passes      < 0.996889
       17  13/15/15  not stable
       18  14/16/16  passes      < 0.997529

    Passing widths: 16,18
    Recommended: 16 bits, with 12/14/14 fraction bits
    controller = [15857 -31577 15721] / [4096 -7894 3798] * [15245 -30023 15150] / [16384 -30023 14011] * [217 434 217] / [16384 -27062 11547]

    """
  with_tool(() => {
    expect run_command("--widths 15-18 --decay 0.999", input: motion)
      == CommandResult { stdout: expected }
  })
}

test "a section that overflows or rounds to nothing is named" with scenarios {
  source = """
    controller = [5] / [1] * [0.01] / [1] * [2 -1] / [2 -0.5] * [0.02 0] / [1 -0.5]
    plant = [1] / [1 -0.5]

    """
  expected = """
    Required decay rate: below 1 per sample

    width    fraction  verdict     decay rate
    exact           -  passes      < 0.500001
        3     -/2/1/2  overflows
        4     0/3/2/3  passes      < 0.500001
       12  8/11/10/11  passes      < 0.500001

    Passing widths: 4,12
    Recommended: 4 bits, with 0/3/2/3 fraction bits
    Warning: section 2's numerator is zero at this width, so the controller does nothing.
    Warning: section 4's numerator is zero at this width, so the controller does nothing.
    controller = [5] / [1] * [0] / [8] * [4 -2] / [4 -1] * [0 0] / [8 -4]

    """
  with_tool(() => {
    expect run_command("--widths 3-4,12", input: source) == CommandResult { stdout: expected }
  })
}

test "a pole that another section cancels still fails" with scenarios {
  source = "controller = [1 -1.5] / [1 0] * [0.25 0] / [1 -1.5]\nplant = [0.5] / [1 -0.5]\n"
  expected = """
    Required decay rate: below 1 per sample

    width  fraction  verdict     decay rate
    exact         -  not stable
        4       2/2  not stable
       16     14/14  not stable

    No tested width passes.

    """
  with_tool(() => {
    expect run_command("--widths 4,16", input: source)
      == CommandResult { exit_code: 1, stdout: expected }
  })
}

test "a section has to be causal by itself" with scenarios {
  source = "controller = [0.5] / [1 -0.2]\n  * [1 -0.5] / [1]\nplant = [0.5] / [1 -0.9]\n"
  with_tool(() => {
    expect run_command("--widths 8", input: source) == refused(
      "line 2, column 5: the numerator's degree is above the denominator's, so it isn't causal"
    )
  })
}

test "a fixed section keeps its width, and the others take the one that's tried" with scenarios {
  source = """
    controller = [3.8713472 -7.7093353 3.8380452] / [1 -1.927341 0.927341] @ 24 *  # and then
      [0.93048986 -1.8324401 0.92469735] / [1 -1.8324401 0.85518721] *  # and then
      [0.0132509 0.0265018 0.0132509] / [1 -1.651744 0.7047476]
    plant = [8.8804e-5 1.77608e-4 8.8804e-5] / [1 -1.9995 0.9995] *  # and then
      [0.0061116 0.0122232 0.0061116] / [1 -1.9693284 0.9937748]

    """
  expected = """
    Required decay rate: below 0.999 per sample

    width  fraction  verdict     decay rate
    exact         -  passes      < 0.997754
        7    20/5/5  not stable
        8    20/6/6  passes      < 0.997724
       12  20/10/10  passes      < 0.997748

    Passing widths: 8,12
    Recommended: 8 bits, with 20/6/6 fraction bits
    controller = [4059402 -8083824 4024482] / [1048576 -2020964 972388] @ 24 * [60 -117 59] / [64 -117 55] * [1 2 1] / [64 -106 45]

    """
  with_tool(() => {
    expect run_command("--widths 7-8,12 --decay 0.999", input: source)
      == CommandResult { stdout: expected }
  })
}

test "a width is refused in the plant, or on every section" with scenarios {
  in_plant = "controller = [0.5] / [1]\nplant = [0.5] / [1 -0.9] @ 16\n"
  all_fixed = "controller = [0.5] / [1] @ 16 * [1 0] / [1 -0.2] @ 8\nplant = [0.5] / [1 -0.9]\n"
  with_tool(() => {
    expect run_command("--widths 8", input: in_plant)
      == refused("line 2, column 26: the plant isn't rounded, so it can't have a width")
    expect run_command("--widths 8", input: all_fixed)
      == refused("line 1, column 14: every section's width is fixed, which leaves no width to try")
  })
}

test "a forgotten `*` is blamed, and not the widths or the degrees" with scenarios {
  in_controller = """
    controller = [2.5 -2.4] / [1 -1] @ 24
      [0.3 0.3] / [1 -0.4]
    plant = [1 -0.5] / [1] * [0.1] / [1 -1.8 0.81]

    """
  in_plant = "controller = [0.5] / [1]\nplant = [1 -0.5] / [1] [0.1] / [1 -1.8 0.81]\n"
  with_tool(() => {
    expect run_command("--widths 8", input: in_controller)
      == refused("line 2, column 3: a `*` is missing before this `[`")
    expect run_command("--widths 8", input: in_plant)
      == refused("line 2, column 24: a `*` is missing before this `[`")
  })
}

test "a second width is blamed, and not the other sections" with scenarios {
  source = "controller = [1]/[1] @ 8 @ 9 * [1]/[1]\nplant = [0.1] / [1 -0.5]\n"
  with_tool(() => {
    expect run_command("--widths 8", input: source)
      == refused("line 1, column 26: the section already has a width")
  })
}

test "a rate that's refused for its exponent is told the limit" with scenarios {
  source = "controller = [0.5] / [1]\nplant = [0.1] / [1 -0.5]\n"
  with_tool(() => {
    expect run_command("--widths 8 --decay 1e-10000", input: source) == refused(
      "--decay must be a number above 0 and at most 1, with any exponent from -9999 to 9999 (see --help)"
    )
  })
}

// The two lines of a loop, and then the last line of its report.
fn help_examples() -> List<Text> {
  help = run_command("--help").stdout
  help.lines().filter(line => line.contains(" = [")).map(line => "{line}")
}

test "the README's cascade runs as shown, and so does the help's" with scenarios {
  expected = """
    Required decay rate: below 0.97 per sample

    width  fraction  verdict     decay rate
    exact         -  passes      < 0.961203
        2      21/1  too slow    < 0.983949
        3      21/2  passes      < 0.961186
        4      21/3  passes      < 0.961510
        8      21/7  passes      < 0.961219

    Passing widths: 3-4,8
    Recommended: 3 bits, with 21/2 fraction bits
    controller = [5242880 -5033165] / [2097152 -2097152] @ 24 * [1 1] / [4 -2]

    """
  with_tool(() => {
    from_help = help_examples()[..2].join("\n")
    expect run_command("--widths 2-4,8 --decay 0.97", input: each(cascade, from_help))
      == CommandResult { stdout: expected }
  })
}

test "--decimals divides the last line's integers by a0" with scenarios {
  source = """
    controller = [0.3 -0.21] / [1 -0.5]
    plant = [0.5] / [1 -0.9]

    """
  expected = """
    Required decay rate: below 1 per sample

    width  fraction  verdict     decay rate
    exact         -  passes      < 0.838601
        8         7  passes      < 0.842740

    Passing widths: 8
    Recommended: 8 bits, with 7 fraction bits
    controller = [0.296875 -0.2109375] / [1 -0.5]

    """
  with_tool(() => {
    expect run_command("--widths 8 --decimals", input: source) == CommandResult { stdout: expected }
  })
}

test "decimals are rounded to eight places, as in the README" with scenarios {
  expected = """
    Required decay rate: below 0.997 per sample

    width  fraction  verdict     decay rate
    exact         -  passes      < 0.996625
       14        10  not stable
       15        11  passes      < 0.995059
       16        12  too slow    < 0.998285

    Passing widths: 15
    Recommended: 15 bits, with 11 fraction bits
    controller = [2.41064453 -4.74316406 2.33300781] / [1 -1.81884766 0.81884766]

    """
  with_tool(() => {
    expect run_command("--decimals servo.loop --widths 14,15,16 --decay 0.997")
      == CommandResult { stdout: expected }
  })
}

test "each section is divided by its own a0, and keeps its fixed width" with scenarios {
  source = """
    controller = [2.5 -2.4] / [1 -1] @ 8 * [0.3 0.3] / [1 -0.4]
    plant = [1 -0.5] / [1] * [0.1] / [1 -1.8 0.81]

    """
  expected = """
    Required decay rate: below 0.97 per sample

    width  fraction  verdict     decay rate
    exact         -  passes      < 0.961203
        2       5/1  too slow    < 0.982832
        3       5/2  passes      < 0.963701
        4       5/3  passes      < 0.964025

    Passing widths: 3-4
    Recommended: 3 bits, with 5/2 fraction bits
    controller = [2.5 -2.40625] / [1 -1] @ 8 * [0.25 0.25] / [1 -0.5]

    """
  with_tool(() => {
    expect run_command("--widths 2,3,4 --decay 0.97 --decimals", input: source)
      == CommandResult { stdout: expected }
  })
}

test "decimals keep whole numbers, leading zeros and warnings" with scenarios {
  source = """
    controller = [10] / [1] * [-0.01] / [1] * [4] / [-2 1]
    plant = [1] / [1 -0.5]

    """
  expected = """
    Required decay rate: below 1 per sample

    width  fraction  verdict     decay rate
    exact         -  passes      < 0.670821
        4     -/3/2  overflows
        5     0/4/3  passes      < 0.500001

    Passing widths: 5
    Recommended: 5 bits, with 0/4/3 fraction bits
    Warning: section 2's numerator is zero at this width, so the controller does nothing.
    controller = [10] / [1] * [0] / [1] * [0 -2] / [1 -0.5]

    """
  with_tool(() => {
    expect run_command("--widths 4,5 --decimals", input: source)
      == CommandResult { stdout: expected }
  })
}

test "a decimal that's halfway goes to the even digit" with scenarios {
  source = """
    controller = [0.001953125 -0.005859375] / [1 -0.25]
    plant = [1] / [1 -0.5]

    """
  expected = """
    Required decay rate: below 1 per sample

    width  fraction  verdict     decay rate
    exact         -  passes      < 0.518083
       10         9  passes      < 0.518083

    Passing widths: 10
    Recommended: 10 bits, with 9 fraction bits
    controller = [0.00195312 -0.00585938] / [1 -0.25]

    """
  with_tool(() => {
    expect run_command("--widths 10 --decimals", input: source)
      == CommandResult { stdout: expected }
  })
}

test "--decimals changes nothing if no width passes" with scenarios {
  source = """
    controller = [3] / [1]
    plant = [1] / [1 -0.5]

    """
  expected = """
    Required decay rate: below 1 per sample

    width  fraction  verdict     decay rate
    exact         -  not stable
        2         -  overflows
        8         5  not stable

    No tested width passes.

    """
  with_tool(() => {
    expect run_command("--widths 2,8 --decimals", input: source)
      == CommandResult { exit_code: 1, stdout: expected }
  })
}

test "--decimals takes no value" with scenarios {
  with_tool(() => {
    expect run_command("servo.loop --decimals=4")
      == refused("--decimals doesn't take a value (see --help)")
  })
}

// At eight places, this controller's bound would be 0.997754.
test "decimals that would have another bound when pasted back are exact" with scenarios {
  plant = motion[(motion.find_bytes("plant =") else panic("it has one"))..]
  with_tool(() => {
    output = run_command("-w 32 --decimals", input: motion).stdout
    controller = output.lines().last() else panic("there's a report")
    again = run_command("-w 2", input: "{controller} {plant}")
    expect output.contains("   32  28/30/30  passes      < 0.997755\n")
    expect again.stdout.contains("exact         -  passes      < 0.997755\n")
  })
}

// The slowest pole is 0.9 with the first section or without it.
test "decimals don't show a faint gain as zero" with scenarios {
  source = """
    controller = [1e-9] / [1] @ 40 * [1] / [1]
    plant = [4e8] / [1 -0.5] * [1 -0.9] / [1 -0.9]

    """
  expected = """
    Required decay rate: below 1 per sample

    width  fraction  verdict     decay rate
    exact         -  passes      < 0.900001
        8      39/6  passes      < 0.900001

    Passing widths: 8
    Recommended: 8 bits, with 39/6 fraction bits
    controller = [0.00000000100044417195022106170654296875] / [1] @ 40 * [1] / [1]

    """
  with_tool(() => {
    expect run_command("--widths 8 --decimals", input: source) == CommandResult { stdout: expected }
  })
}

test "decimals don't show a faint term of a denominator as zero" with scenarios {
  source = "controller = [0.3 0] / [1 -4e-9]\nplant = [0.5] / [1 -0.9876543]\n"
  expected = """
    Required decay rate: below 1 per sample

    width  fraction  verdict     decay rate
    exact         -  passes      < 0.837655
       29        28  passes      < 0.837655

    Passing widths: 29
    Recommended: 29 bits, with 28 fraction bits
    controller = [0.3000000007450580596923828125 0] / [1 -0.0000000037252902984619140625]

    """
  with_tool(() => {
    expect run_command("--widths 29 --decimals", input: source)
      == CommandResult { stdout: expected }
  })
}

test "a thousand fraction bits are written with no comma" with scenarios {
  source = "controller = [0.3 6e-9 0] / [1 0 0]\nplant = [0.5] / [1 -0.9876543]\n"
  expected = """
    Required decay rate: below 1 per sample

    width  fraction  verdict     decay rate
    exact         -  passes      < 0.837655
     1002      1001  passes      < 0.837655

    Passing widths: 1002
    Recommended: 1002 bits, with 1001 fraction bits
    controller = [0.3 0.00000001 0] / [1 0 0]

    """
  with_tool(() => {
    expect run_command("--widths 1002 --decimals", input: source)
      == CommandResult { stdout: expected }
  })
}

test "the help's example of --decimals runs as shown" with scenarios {
  with_tool(() => {
    [controller, plant, last_line] = help_examples() else panic("the help has three such lines")
    expect run_command("--help").stdout.contains("With --widths 3 --decimals,")
    expect run_command("--widths 3 --decimals", input: "{controller}\n{plant}").stdout
      .ends_with("\n{last_line}\n")
  })
}
