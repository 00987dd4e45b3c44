// The chart of speeds, which shows where a believable top speed might lie.
import ../rules/fixes { Fix, speed_between }

const most_strokes = 280
const slowest = 0.05

// The speed of each step in turn. In a long track, one stroke stands for the fastest of several.
pub fn stroke_speeds(track: [Fix]) -> List<F64> {
  var speeds = List<F64>()
  for i in 1..track.size {
    if track[i - 1].time < track[i].time { speeds.push(speed_between(track[i - 1], track[i])) }
  }

  var strokes = List<F64>()
  for several in speeds.chunks(max(1, speeds.size.ceil_div(most_strokes))) {
    strokes.push(several.max() else 0.0)
  }

  strokes
}

// How far up the chart a speed is, from 0 to 1. The scale is logarithmic, since a wild fix can be
// a thousand times as fast as a walk.
pub fn rise_of(speed: F64, fastest: F64) -> F64 {
  (speed.clamp(slowest, fastest) / slowest).ln() / (fastest / slowest).ln()
}
