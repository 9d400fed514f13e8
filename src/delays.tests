import unix { FakeStderr }
import ./envelope { Ramp, unity }
import ./helpers { samples_of, splice_block, track_of }
import ./mixing { Alert }
import ./splicer { Cue }

with Stderr = FakeStderr.new()

// Returns each warning with how many samples had gone out when it was given. A cue takes 6 samples
// if it's released at once, and at this rate 100 ms has 2.
fn warnings_for(targets: [Size], zeros: [Int]) -> List<Text> {
  ramp = Ramp { length: 2, step: unity / 4 }
  cues = List.filled_by(targets.size, index => {
    Cue {
      line: index + 1,
      target: targets[index],
      alert: Alert.fit(track_of([0.25; 2]), unity / 2),
    }
  })

  var splicer = Splicer(cues, ramp), watch = Watch(20), given = List<Text>()
  for at in 0..20 {
    var block = samples_of([if zeros.has(at) { 0.0 } else { 0.5 }])
    splice_block(edit splicer, edit block)
    watch.check(splicer, cues.size)
    for line in Stderr.bytes.utf8_lossy().lines() { given.push("{at + 1} {line}") }
    Stderr.bytes.clear()
  }

  given
}

const late = "the duck is more than 100 ms off time"

test "a waiting cue is warned of as soon as it's late, before its turn" {
  expect warnings_for([0, 0, 1], zeros: [0, 4, 6, 10, 12, 16]) == [
    "3 splice: line 2: {late}, behind the cue before",
    "4 splice: line 3: {late}, behind the cue before",
  ]
}

test "a late cue is only behind the one before if that wasn't over by its time" {
  expect warnings_for([0, 5], zeros: [0, 4, 7, 11]) == []
  expect warnings_for([0, 5], zeros: [0, 4, 9, 13])
    == ["8 splice: line 2: {late}, behind the cue before"]
  expect warnings_for([0, 6], zeros: [0, 4, 9, 13])
    == ["9 splice: line 2: {late}, for want of a zero crossing"]
}

test "a cue that never starts, or is never released, holds up the next" {
  expect warnings_for([0, 9], zeros: []) == [
    "3 splice: line 1: {late}, for want of a zero crossing",
    "12 splice: line 2: {late}, behind the cue before",
  ]
  expect warnings_for([0, 9], zeros: [0]) == [
    "7 splice: line 1: the release is more than 100 ms overdue, for want of a zero crossing",
    "12 splice: line 2: {late}, behind the cue before",
  ]
}
