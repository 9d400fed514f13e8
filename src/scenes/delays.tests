// The warnings of a duck or a release that has to wait for a crossing.
import server/scenarios { becomes_true, run_command, start_command, write_file }
import ../helpers { capture_of, samples_of }
import ../main { expect_splice, off_time, overdue, refusal, run_live, with_tool, write_blip }

// At 800 samples a second, the ramp has 2 samples, and 100 ms has 80.
const at_once = "--alert alert --at 0ms --depth 400 --ramp 2.5ms"

// Joins runs of samples, each given as a level and a size.
fn runs_of(runs: [(F32, Int)]) -> List<F32> {
  runs.flat_map(((level, size)) => List.filled(size, level))
}

test "a duck that's more than 100 ms late is warned of" with scenarios {
  (late, messages): (Int, List<Str>) = each(
    (80, ["ducked at 0.1000s (sample 80), released at 0.1062s (sample 85)"]),
    (81, [off_time, "ducked at 0.1013s (sample 81), released at 0.1075s (sample 86)"]),
  )
  with_tool(() => {
    write_blip("alert", 0.5)
    expect_splice(
      at_once,
      rate: 800,
      input: runs_of([(0.5, late), (0.0, 9)]),
      output: runs_of([(0.5, late), (0.0, 3), (0.5, 1), (0.0, 5)]),
      messages,
    )
  })
}

test "a release that's more than 100 ms late is warned of" with scenarios {
  (late, messages): (Int, List<Str>) = each(
    (80, ["ducked at 0.0000s (sample 0), released at 0.1062s (sample 85)"]),
    (81, [overdue, "ducked at 0.0000s (sample 0), released at 0.1075s (sample 86)"]),
  )
  with_tool(() => {
    write_blip("alert", 0.5)
    expect_splice(
      at_once,
      rate: 800,
      input: runs_of([(0.0, 1), (0.5, 4 + late), (0.0, 1), (0.5, 2)]),
      output: runs_of([(0.0, 3), (0.5, 1), (0.0, 2 + late), (0.5, 2)]),
      messages,
    )
  })
}

test "if the crossing never comes, a stream is warned while it's open, but a file isn't"
    with scenarios {
  (first, warning, in_stream, in_file): (F32, Str, Str, Str) = each(
    (0.5, off_time, "ends before ducking can start", "never crosses zero"),
    (
      0.0,
      overdue,
      "ends with no zero crossing after the alert",
      "ends with no zero crossing after the alert",
    ),
  )
  input = capture_of(samples_of(runs_of([(first, 1), (0.5, 199)])), 800)
  with_tool(() => {
    write_blip("alert", 0.5)
    process = start_command("live {at_once}")
    process.type_bytes(input)
    expect becomes_true(1s, () => process.stderr() == "splice: {warning}\n")
    process.close_input()
    expect process.wait_for_exit(1s) == 1
    expect process.stderr() == "splice: {warning}\nsplice: the program {in_stream}\n"

    write_file("in", input)
    expect run_command("file in -o out {at_once}") == refusal(1, "the program {in_file}")
  })
}

test "a delay that only the samples held back show is warned of when they go out" with scenarios {
  input = capture_of(samples_of([0.5; 100]), 800)
  with_tool(() => {
    write_blip("alert", 0.5)
    expect run_live("{at_once} --depth 12", input)
      == (1, input, "splice: {off_time}\nsplice: the program ends before ducking can start\n")
  })
}
