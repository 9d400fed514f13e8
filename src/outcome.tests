import ./helpers { clip_of, samples_of, splice_block }
import ./setup { prepare }
import ./request { Entry, Request }

const usual = Request { entries: [Entry.of_alert(1ms)], depth: 20.0, ramp: 2ms }

fn outcome_of(program: [F32], alert: [F32] = [0.5]) -> List<Text> {
  var splicer = prepare(usual, [clip_of(alert)], 1000).splicer, samples = samples_of(program)
  splice_block(edit splicer, edit samples)
  check_fit(splicer)
  warnings = [turned_down_warning(splicer.cues[0]), overs_warning(splicer)].filter_map(line => line)
  [placement(splicer, 0, 1000)] + warnings
}

test "the outcome says where the splice went, and what had to give" {
  placed = "ducked at 0.0010s (sample 1), released at 0.0040s (sample 4)"
  expect outcome_of([0.0; 6]) == [placed]
  expect outcome_of([0.0, 0.0, 2.0, 0.0, 0.0, 0.0], alert: [3.0]) == [
    placed,
    "the alert was turned down by 0.92 dB, so that it can't clip",
    "the program wasn't within full scale at 1 ducked sample, where the mix may be distorted",
  ]
}

test "the outcome is a failure if the program ends too soon" {
  expect outcome_of([0.5; 9]) fails :does_not_fit("the program ends before ducking can start")
  expect outcome_of([0.0; 4]) fails :does_not_fit(
    "the program ends with no zero crossing after the alert"
  )
  expect outcome_of([0.0; 5]) fails :does_not_fit("the program ends before its gain is back up")
}
