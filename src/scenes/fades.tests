// The fades at the ends of a clip.
import half { F16 }
import math { tau }
import server/scenarios { read_file_bytes, run_command, write_file }
import ../helpers { capture_of }
import ../main { expect_refused, expect_splice, run_live, values_in, with_tool, write_capture }

fn cosine(hertz: F64, level: F64, seconds: Int) -> List<F16> {
  List.filled_by(48_000 * seconds, at => F16.from_f64(level * (tau * hertz * F64(at) / 48e3).cos()))
}

test "a clip that's cut at its crests doesn't click" with scenarios {
  arguments = "--alert alert --at 1s --depth 12 --ramp 20ms"
  input = capture_of(cosine(220.0, 0.2, seconds: 3), 48_000)
  with_tool(() => {
    write_file("in", input)
    write_file("alert", capture_of(cosine(1050.0, 0.7, seconds: 1), 48_000))
    (_, output, _) = run_live(arguments, input)
    expect run_command("file in -o out {arguments}").exit_code == 0
    expect read_file_bytes("out") == output

    levels = values_in(output)
    for at in 1..levels.size { expect (levels[at] - levels[at - 1]).abs() <= 0.1 }
  })
}

// At 1,600 samples a second, a fade has 3 samples.
test "both ends of a clip are faded" with scenarios {
  with_tool(() => {
    write_capture("alert", [0.5; 8], 1600)
    expect_splice(
      "--alert alert --at 0ms --depth 20 --ramp 1.25ms",
      rate: 1600,
      input: [0.0; 14],
      output: [0.0, 0.0, 0.125, 0.25, 0.375, 0.5, 0.5, 0.375, 0.25, 0.125, 0.0, 0.0, 0.0, 0.0],
      messages: ["ducked at 0.0000s (sample 0), released at 0.0063s (sample 10)"],
    )
  })
}

test "an end that's on zero isn't faded" with scenarios {
  with_tool(() => {
    write_capture("alert", [each(0.0, -0.0), 0.5, 0.5, 0.5, 0.5, 0.5, 0.5], 1600)
    expect_splice(
      "--alert alert --at 0.625ms --depth 400 --ramp 1.25ms",
      rate: 1600,
      input: [0.5, 0.0, 0.5, 0.5, 0.5, 0.5, 0.5, 0.5, 0.5, 0.5, 0.0, 0.5, 0.5],
      output: [0.5, 0.0, 0.0, 0.0, 0.5, 0.5, 0.5, 0.375, 0.25, 0.125, 0.0, 0.5, 0.5],
      messages: ["ducked at 0.0006s (sample 1), released at 0.0063s (sample 10)"],
    )
  })
}

test "overlapping fades use the smaller factor, and the faded peak is what has to fit"
    with scenarios {
  with_tool(() => {
    write_capture("alert", [2.0; 3], 1600)
    expect_splice(
      "--alert alert --at 0ms --depth 400 --ramp 1.25ms",
      rate: 1600,
      input: [0.0; 8],
      output: [0.0, 0.0, 0.5, 1.0, 0.5, 0.0, 0.0, 0.0],
      messages: ["ducked at 0.0000s (sample 0), released at 0.0031s (sample 5)"],
    )
  })
}

// The smallest 16-bit float is 6e-8, and a fade rounds that to zero.
test "a clip that's silent once it's faded is refused, and nothing is written" with scenarios {
  clip: [F32; 4] = each([0.0; 4], [-0.0, 0.0, 0.0, -0.0], [6e-8, 6e-8, 0.0, -6e-8])
  with_tool(() => {
    write_capture("in", [0.0; 12], 1600)
    write_capture("alert", clip, 1600)
    expect_refused("--alert alert --at 0ms --depth 12 --ramp 1.25ms", "the alert is silent")
  })
}
