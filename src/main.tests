// These tests run the real main on a simulated machine.
import server/scenarios { CommandResult, run_command, start_command }

with scenarios

const servo_bytes: [u8] = embed "../examples/servo.loop"
const servo = servo_bytes.utf8_lossy()
const cascade_bytes: [u8] = embed "../examples/cascade.loop"
const cascade = cascade_bytes.utf8_lossy()
const motion_bytes: [u8] = embed "../examples/motion.loop"
const motion = motion_bytes.utf8_lossy()

fn with_tool(scene: fn()) {
  scenarios.run(main, autostart: false, files: [("servo.loop", servo)], scene)
}

// Runs one command on a new machine.
fn run(arguments: Str, input: Str = "") -> CommandResult {
  var ended = CommandResult {}
  with_tool(() => { ended = run_command(arguments, input) })
  ended
}

// A whole report, given from its table on.
fn printed(from_table: Str, rate: Str = "1", exit_code: Int = 0) -> CommandResult {
  stdout = "Required decay rate: below {rate} per sample\n\n{from_table}\n"
  CommandResult { exit_code, stdout }
}

fn refused(message: Str) -> CommandResult {
  CommandResult { exit_code: 2, stderr: "loopbits: {message}\n" }
}

// ---- Input and output ----

test "a file, a dash and no operand all give the same answer" {
  expect run("servo.loop").stdout.contains("Passing widths: 15-32\n")
  expect run("-", servo) == run("servo.loop")
  expect run("", servo) == run("servo.loop")
}

test "a comment that ends with a bare CR doesn't hide the next coefficient" {
  source = "controller = [0.1] / [1]\nplant = [1] / [1 # a0\r -1.9 # a1\n 0.2]\n"
  expect run("-w 8", source).stdout.contains("    8         7  not stable\n")
}

test "a file from any editor is read, and tried at the usual widths" {
  source = "\u{feff}plant = [1] / [1 # a0\r-1.3]\r\ncontroller = [0 0.3] / [1]\n"
  expect run("-", source) == printed("""
    width  fraction  verdict     decay rate
    exact         -  not stable
        2         1  passes      < 0.800001
        3         2  not stable
        4         3  not stable
        5         4  passes      < 0.987501
        6         5  passes      < 0.987501
        7         6  not stable
        8         7  not stable
        9         8  passes      < 0.999219
       10         9  passes      < 0.999219
       11        10  not stable
       12        11  not stable
       13        12  passes      < 0.999952
       14        13  passes      < 0.999952
       15        14  not stable
       16        15  not stable
       17        16  passes      < 0.999997
       18        17  passes      < 0.999997
       19        18  not stable
       20        19  not stable
       21        20  passes      < 0.9999999
       22        21  passes      < 0.9999999
       23        22  not stable
       24        23  not stable
       25        24  passes      < 0.99999999
       26        25  passes      < 0.99999999
       27        26  not stable
       28        27  not stable
       29        28  passes      < 0.9999999993
       30        29  passes      < 0.9999999993
       31        30  not stable
       32        31  not stable

    Passing widths: 2,5-6,9-10,13-14,17-18,21-22,25-26,29-30
    Recommended: 2 bits, with 1 fraction bit
    controller = [1] / [2]
    """)
}

test "the last --widths counts, and each of its widths is tried once, in order" {
  source = "controller = [-0.99] / [1]\nplant = [1 0] / [1 0]\n"
  expect run("-w 2 -w 8,4,4", source) == printed("""
    width  fraction  verdict     decay rate
    exact         -  passes      < 0.000001
        4         3  ill-posed
        8         7  passes      < 0.000001

    Passing widths: 8
    Recommended: 8 bits, with 7 fraction bits
    controller = [-127] / [128]
    """)
}

test "lost output ends with 3" {
  with_tool(() => {
    process = start_command(each("servo.loop", "servo.loop -w 2", "--help", "servo.loop -h"))
    process.close_output()
    expect process.wait_for_exit(1m) == 3
  })
}

// ---- The report ----

test "the README's example" {
  expect run("servo.loop --widths 12-18,24 --decay 0.997") == printed(
    """
      width  fraction  verdict     decay rate
      exact         -  passes      < 0.996625
         12         8  not stable
         13         9  not stable
         14        10  not stable
         15        11  passes      < 0.995059
         16        12  too slow    < 0.998285
         17        13  passes      < 0.995047
         18        14  passes      < 0.996225
         24        20  passes      < 0.996631

      Passing widths: 15,17-18,24
      Recommended: 15 bits, with 11 fraction bits
      controller = [4937 -9714 4778] / [2048 -3725 1677]
      """,
    rate: "0.997",
  )
}

test "a loop on the edge never passes, and the exit code is 1" {
  expect run("-w 64,2", "controller = [2] / [1] plant = [1] / [1 -1]") == printed(
    """
      width  fraction  verdict     decay rate
      exact         -  not stable
          2         -  overflows
         64        61  not stable

      No tested width passes.
      """,
    exit_code: 1,
  )
}

test "an integrator that's pasted from floating point is just inside the circle" {
  controller = "controller = [1 -1] / [1 -0.5]"
  pasted = "{controller}\nplant = [0.001 0.001] / [1 -1.990049833749168 0.9900498337491681]\n"
  expect run("", pasted).stdout.contains("Recommended: 2 bits")
  expect run("-w 2,16 -d 0.9999", pasted) == printed(
    """
      width  fraction  verdict     decay rate
      exact         -  too slow    < 0.999999999999993
          2         0  too slow    < 0.999999999999992
         16        14  too slow    < 0.999999999999993

      No tested width passes.
      """,
    rate: "0.9999",
    exit_code: 1,
  )

  factored = "{controller}\nplant = [1] / [1 -1] * [0.001 0.001] / [1 -0.9900498337491681]\n"
  expect run("", factored).stdout.count("not stable") == 32
}

test "rounding can leave a loop with no solution" {
  output = run("-w 4,8", "controller = [-0.99] / [1] plant = [1 0] / [1 0]").stdout
  expect output.contains("    4         3  ill-posed\n    8         7  passes      < 0.000001\n")
}

test "a controller that rounds to nothing comes with a warning" {
  faint = "controller = [0.01] / [1] plant = [1] / [1 -0.5]"
  expected = """
    Recommended: 4 bits, with 3 fraction bits
    Warning: the numerator is zero at this width, so the controller does nothing.
    controller = [0] / [8]

    """
  expect run("-w 4,8", faint).stdout.ends_with(expected)
  expect not run("-w 8", faint).stdout.contains("Warning")
}

test "a thousand fraction bits are written with no comma" {
  source = "controller = [0.3 6e-9 0] / [1 0 0]\nplant = [0.5] / [1 -0.9876543]\n"
  expect run("--widths 1002 --decimals", source) == printed("""
    width  fraction  verdict     decay rate
    exact         -  passes      < 0.837655
     1002      1001  passes      < 0.837655

    Passing widths: 1002
    Recommended: 1002 bits, with 1001 fraction bits
    controller = [0.3 0.00000001 0] / [1 0 0]
    """)
}

test "the recommended controller, pasted back, has the bound that its width had" {
  lines = run("servo.loop -w 17").stdout
  controller = lines.lines().last() else panic("there's a report")
  again = run("-w 2", "{controller} plant = [198e-6 196e-6] / [1 -1.9693 0.9695]")
  expect lines.contains("   17        13  passes      < 0.995047\n")
  expect again.stdout.contains("exact         -  passes      < 0.995047\n")
}

// ---- Cascades ----

test "each section has its own binary point" {
  expect run("--widths 15-18 --decay 0.999", motion) == printed(
    """
      width  fraction  verdict     decay rate
      exact         -  passes      < 0.997754
         15  11/13/13  not stable
         16  12/14/14  passes      < 0.996889
         17  13/15/15  not stable
         18  14/16/16  passes      < 0.997529

      Passing widths: 16,18
      Recommended: 16 bits, with 12/14/14 fraction bits
      controller = [15857 -31577 15721] / [4096 -7894 3798] * [15245 -30023 15150] / [16384 -30023 14011] * [217 434 217] / [16384 -27062 11547]
      """,
    rate: "0.999",
  )
}

test "a fixed section keeps its width, and the others take the one that's tried" {
  source = """
    controller = [3.8713472 -7.7093353 3.8380452] / [1 -1.927341 0.927341] @ 24 *  # and then
      [0.93048986 -1.8324401 0.92469735] / [1 -1.8324401 0.85518721] *  # and then
      [0.0132509 0.0265018 0.0132509] / [1 -1.651744 0.7047476]
    plant = [8.8804e-5 1.77608e-4 8.8804e-5] / [1 -1.9995 0.9995] *  # and then
      [0.0061116 0.0122232 0.0061116] / [1 -1.9693284 0.9937748]

    """
  expect run("--widths 7-8,12 --decay 0.999", source) == printed(
    """
      width  fraction  verdict     decay rate
      exact         -  passes      < 0.997754
          7    20/5/5  not stable
          8    20/6/6  passes      < 0.997724
         12  20/10/10  passes      < 0.997748

      Passing widths: 8,12
      Recommended: 8 bits, with 20/6/6 fraction bits
      controller = [4059402 -8083824 4024482] / [1048576 -2020964 972388] @ 24 * [60 -117 59] / [64 -117 55] * [1 2 1] / [64 -106 45]
      """,
    rate: "0.999",
  )
}

test "a section that overflows or rounds to nothing is named" {
  source = """
    controller = [5] / [1] * [0.01] / [1] * [2 -1] / [2 -0.5] * [0.02 0] / [1 -0.5]
    plant = [1] / [1 -0.5]

    """
  expect run("--widths 3-4,12", source) == printed("""
    width    fraction  verdict     decay rate
    exact           -  passes      < 0.500001
        3     -/2/1/2  overflows
        4     0/3/2/3  passes      < 0.500001
       12  8/11/10/11  passes      < 0.500001

    Passing widths: 4,12
    Recommended: 4 bits, with 0/3/2/3 fraction bits
    Warning: section 2's numerator is zero at this width, so the controller does nothing.
    Warning: section 4's numerator is zero at this width, so the controller does nothing.
    controller = [5] / [1] * [0] / [8] * [4 -2] / [4 -1] * [0 0] / [8 -4]
    """)
}

test "a pole that another section cancels still fails" {
  source = "controller = [1 -1.5] / [1 0] * [0.25 0] / [1 -1.5]\nplant = [0.5] / [1 -0.5]\n"
  expect run("--widths 4,16", source) == printed(
    """
      width  fraction  verdict     decay rate
      exact         -  not stable
          4       2/2  not stable
         16     14/14  not stable

      No tested width passes.
      """,
    exit_code: 1,
  )
}

test "a plant's factor needn't be causal by itself" {
  source = "controller = [0.3] / [1]\nplant = [1 -0.5] / [1]*[0.5] / [1 -0.9]*[1] / [1 -0.2]\n"
  expect run("--widths 3,8 --decay 0.83", source) == printed(
    """
      width  fraction  verdict     decay rate
      exact         -  passes      < 0.822312
          3         2  too slow    < 0.834136
          8         7  passes      < 0.823037

      Passing widths: 8
      Recommended: 8 bits, with 7 fraction bits
      controller = [38] / [128]
      """,
    rate: "0.83",
  )
}

test "a plant with a zero factor is causal" {
  source = "controller = [0.01] / [1]\nplant = [1 0 0] / [1] * [0] / [1 -0.5]\n"
  expect run("--widths 2-3 --decimals", source) == printed("""
    width  fraction  verdict     decay rate
    exact         -  passes      < 0.500001
        2         1  passes      < 0.500001
        3         2  passes      < 0.500001

    Passing widths: 2-3
    Recommended: 2 bits, with 1 fraction bit
    Warning: the numerator is zero at this width, so the controller does nothing.
    controller = [0] / [1]
    """)
}

// ---- Decimals ----

test "--decimals divides the last line's integers by a0" {
  source = """
    controller = [0.3 -0.21] / [1 -0.5]
    plant = [0.5] / [1 -0.9]

    """
  expect run("--widths 8 --decimals", source) == printed("""
    width  fraction  verdict     decay rate
    exact         -  passes      < 0.838601
        8         7  passes      < 0.842740

    Passing widths: 8
    Recommended: 8 bits, with 7 fraction bits
    controller = [0.296875 -0.2109375] / [1 -0.5]
    """)
}

test "decimals are rounded to eight places, as in the README" {
  expect run("--decimals servo.loop --widths 14,15,16 --decay 0.997") == printed(
    """
      width  fraction  verdict     decay rate
      exact         -  passes      < 0.996625
         14        10  not stable
         15        11  passes      < 0.995059
         16        12  too slow    < 0.998285

      Passing widths: 15
      Recommended: 15 bits, with 11 fraction bits
      controller = [2.41064453 -4.74316406 2.33300781] / [1 -1.81884766 0.81884766]
      """,
    rate: "0.997",
  )
}

test "a decimal that's halfway goes to the even digit" {
  source = """
    controller = [0.001953125 -0.005859375] / [1 -0.25]
    plant = [1] / [1 -0.5]

    """
  expect run("--widths 10 --decimals", source) == printed("""
    width  fraction  verdict     decay rate
    exact         -  passes      < 0.518083
       10         9  passes      < 0.518083

    Passing widths: 10
    Recommended: 10 bits, with 9 fraction bits
    controller = [0.00195312 -0.00585938] / [1 -0.25]
    """)
}

test "each section is divided by its own a0, and keeps its fixed width" {
  source = """
    controller = [2.5 -2.4] / [1 -1] @ 8 * [0.3 0.3] / [1 -0.4]
    plant = [1 -0.5] / [1] * [0.1] / [1 -1.8 0.81]

    """
  expect run("--widths 2,3,4 --decay 0.97 --decimals", source) == printed(
    """
      width  fraction  verdict     decay rate
      exact         -  passes      < 0.961203
          2       5/1  too slow    < 0.982832
          3       5/2  passes      < 0.963701
          4       5/3  passes      < 0.964025

      Passing widths: 3-4
      Recommended: 3 bits, with 5/2 fraction bits
      controller = [2.5 -2.40625] / [1 -1] @ 8 * [0.25 0.25] / [1 -0.5]
      """,
    rate: "0.97",
  )
}

test "decimals keep whole numbers, leading zeros and warnings" {
  source = """
    controller = [10] / [1] * [-0.01] / [1] * [4] / [-2 1]
    plant = [1] / [1 -0.5]

    """
  expect run("--widths 4,5 --decimals", source) == printed("""
    width  fraction  verdict     decay rate
    exact         -  passes      < 0.670821
        4     -/3/2  overflows
        5     0/4/3  passes      < 0.500001

    Passing widths: 5
    Recommended: 5 bits, with 0/4/3 fraction bits
    Warning: section 2's numerator is zero at this width, so the controller does nothing.
    controller = [10] / [1] * [0] / [1] * [0 -2] / [1 -0.5]
    """)
}

test "--decimals changes nothing if no width passes" {
  source = """
    controller = [3] / [1]
    plant = [1] / [1 -0.5]

    """
  expect run("--widths 2,8 --decimals", source) == printed(
    """
      width  fraction  verdict     decay rate
      exact         -  not stable
          2         -  overflows
          8         5  not stable

      No tested width passes.
      """,
    exit_code: 1,
  )
}

// At eight places, this controller's bound would be 0.997754.
test "decimals that would have another bound when pasted back are exact" {
  plant = motion[(motion.find_bytes("plant =") else panic("it has one"))..]
  output = run("-w 32 --decimals", motion).stdout
  controller = output.lines().last() else panic("there's a report")
  again = run("-w 2", "{controller} {plant}")
  expect output.contains("   32  28/30/30  passes      < 0.997755\n")
  expect again.stdout.contains("exact         -  passes      < 0.997755\n")
}

// The slowest pole is 0.9 with the first section or without it.
test "decimals don't show a faint gain as zero" {
  source = """
    controller = [1e-9] / [1] @ 40 * [1] / [1]
    plant = [4e8] / [1 -0.5] * [1 -0.9] / [1 -0.9]

    """
  expect run("--widths 8 --decimals", source) == printed("""
    width  fraction  verdict     decay rate
    exact         -  passes      < 0.900001
        8      39/6  passes      < 0.900001

    Passing widths: 8
    Recommended: 8 bits, with 39/6 fraction bits
    controller = [0.00000000100044417195022106170654296875] / [1] @ 40 * [1] / [1]
    """)
}

test "decimals don't show a faint term of a denominator as zero" {
  source = "controller = [0.3 0] / [1 -4e-9]\nplant = [0.5] / [1 -0.9876543]\n"
  expect run("--widths 29 --decimals", source) == printed("""
    width  fraction  verdict     decay rate
    exact         -  passes      < 0.837655
       29        28  passes      < 0.837655

    Passing widths: 29
    Recommended: 29 bits, with 28 fraction bits
    controller = [0.3000000007450580596923828125 0] / [1 -0.0000000037252902984619140625]
    """)
}

// ---- Commas ----

// A gain of 0.5 leaves the pole at 1.05. A gain of 5 would move it to 0.6.
test "a gain with a decimal comma isn't taken for another gain" {
  plant = "plant = [0.1] / [1 -1.1]"
  expect run("-w 8", "controller = [0.5] / [1] {plant}").exit_code == 1
  expect run("-w 8", "controller = [0,5] / [1] {plant}")
    == refused("line 1, column 15: `0,5` is ambiguous: write `0.5` or `0, 5`")
}

// Read as z + 200.5, this plant would pass.
test "a gain with a thousands separator isn't taken for two coefficients" {
  source = "controller = [2] / [1]\nplant = [1,200.5] / [1000 -900]\n"
  expect run("--widths 8", source.replace(",", "")).exit_code == 1
  expect run("--widths 8", source)
    == refused("line 2, column 10: `1,200.5` is ambiguous: write `1200.5` or `1, 200.5`")
}

test "ambiguous commas are blamed ahead of an earlier slip" {
  expect run("", "controller = [1] [1]\nplant = [1,200] / [1 0]\n")
    == refused("line 2, column 10: `1,200` is ambiguous: write `1200`, `1.200` or `1, 200`")
}

test "commas that can't be inside one number separate a list" {
  source = """
    controller = [0.25] / [1]
    plant = [1, 200.5] / [1000,-900] * [0,100,200] / [1000, 0] * [1,200.5,3] / [1000,-180,81]

    """
  expect run("--widths 8", source) == printed("""
    width  fraction  verdict     decay rate
    exact         -  passes      < 0.895868
        8         7  passes      < 0.895868

    Passing widths: 8
    Recommended: 8 bits, with 7 fraction bits
    controller = [32] / [128]
    """)
}

// ---- Refused options ----

test "a bad width ends with 2" {
  expect run("servo.loop -w 1")
    == refused("--widths must list widths from 2 to 65535, as in 8,12-16 (see --help)")
}

test "a bad rate ends with 2, and is told the limits" {
  bad_rate = refused(
    "--decay must be a number above 0 and at most 1, with any exponent from -9999 to 9999 (see --help)"
  )
  source = "controller = [0.5] / [1]\nplant = [0.1] / [1 -0.5]\n"
  expect run("servo.loop -d 1.5") == bad_rate
  expect run("--widths 8 --decay 1e-10000", source) == bad_rate
}

test "--decimals takes no value" {
  expect run("servo.loop --decimals=4") == refused("--decimals doesn't take a value (see --help)")
}

// ---- Refused files ----

test "bad input ends with 2, and says where" {
  expect run("x") == refused("\"x\": no such file or folder")
  expect run("", "\nplant = 1") == refused("line 2, column 9: expected `[`")
}

test "a section has to be causal by itself" {
  source = "controller = [0.5] / [1 -0.2]\n  * [1 -0.5] / [1]\nplant = [0.5] / [1 -0.9]\n"
  expect run("--widths 8", source) == refused(
    "line 2, column 5: the numerator's degree is above the denominator's, so it isn't causal"
  )
}

test "a width is refused in the plant, or on every section" {
  in_plant = "controller = [0.5] / [1]\nplant = [0.5] / [1 -0.9] @ 16\n"
  all_fixed = "controller = [0.5] / [1] @ 16 * [1 0] / [1 -0.2] @ 8\nplant = [0.5] / [1 -0.9]\n"
  expect run("--widths 8", in_plant)
    == refused("line 2, column 26: the plant isn't rounded, so it can't have a width")
  expect run("--widths 8", all_fixed)
    == refused("line 1, column 14: every section's width is fixed, which leaves no width to try")
}

test "a forgotten `*` is blamed, and not the widths or the degrees" {
  in_controller = """
    controller = [2.5 -2.4] / [1 -1] @ 24
      [0.3 0.3] / [1 -0.4]
    plant = [1 -0.5] / [1] * [0.1] / [1 -1.8 0.81]

    """
  in_plant = "controller = [0.5] / [1]\nplant = [1 -0.5] / [1] [0.1] / [1 -1.8 0.81]\n"
  expect run("--widths 8", in_controller)
    == refused("line 2, column 3: a `*` is missing before this `[`")
  expect run("--widths 8", in_plant)
    == refused("line 2, column 24: a `*` is missing before this `[`")
}

test "a second width is blamed, and not the other sections" {
  source = "controller = [1]/[1] @ 8 @ 9 * [1]/[1]\nplant = [0.1] / [1 -0.5]\n"
  expect run("--widths 8", source) == refused("line 1, column 26: the section already has a width")
}

test "of two faulty products, the first in the file is blamed" {
  (controller, plant) = ("controller = [1] / [1] @ 8\n", "plant = [1 0] / [1]\n")
  expect run("", plant + controller) == refused(
    "line 1, column 9: the numerator's degree is above the denominator's, so it isn't causal"
  )
  expect run("", controller + plant)
    == refused("line 1, column 14: every section's width is fixed, which leaves no width to try")
}

test "a slip is blamed ahead of its own ratio and an earlier product" {
  expect run("", "controller = [1] / [1] @ 8\nplant = [1] / [0] x [1] / [1 0]\n")
    == refused("line 2, column 19: expected `controller` or `plant`")
}

// ---- The help ----

// The two lines of a loop, and then the last line of its report.
fn help_examples() -> List<Text> {
  help = run("--help").stdout
  help.lines().filter(line => line.contains(" = [")).map(line => "{line}")
}

test "the README's cascade runs as shown, and so does the help's" {
  from_help = help_examples()[..2].join("\n")
  expect run("--widths 2-4,8 --decay 0.97", each(cascade, from_help)) == printed(
    """
      width  fraction  verdict     decay rate
      exact         -  passes      < 0.961203
          2      21/1  too slow    < 0.983949
          3      21/2  passes      < 0.961186
          4      21/3  passes      < 0.961510
          8      21/7  passes      < 0.961219

      Passing widths: 3-4,8
      Recommended: 3 bits, with 21/2 fraction bits
      controller = [5242880 -5033165] / [2097152 -2097152] @ 24 * [1 1] / [4 -2]
      """,
    rate: "0.97",
  )
}

test "the help's example of --decimals runs as shown" {
  [controller, plant, last_line] = help_examples() else panic("the help has three such lines")
  expect run("--help").stdout.contains("With --widths 3 --decimals,")
  expect run("--widths 3 --decimals", "{controller}\n{plant}").stdout.ends_with("\n{last_line}\n")
}
