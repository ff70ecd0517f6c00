// Sorts the readings into flood, ebb and slack.
import vectors { vec2 }
import ./bearing { Bearing, Vector, half_turn, north, quarter_turn }
import ./record { Reading, Record }
import ./speeds { Speed }

// A rough bearing that's further than this from both ends of the tide's axis doesn't choose one.
const max_rough_error = 800

// A velocity that varies by less than this share of its mean, as a root mean square, has no tide to
// speak of. The line along which it varies most would only be that of the meter's noise.
const least_tide = 0.1

pub table Stream | title: Str {
  flood          | "Flood"
  ebb            | "Ebb"
  slack          | "Slack"
}

pub data Streams {
  flood: List<Reading>,
  ebb: List<Reading>,
  slack: List<Reading>,
  totals: [Vector; 3],  // For each Stream, the weighted sum of its velocities.
}

// The user's rough bearing for the flood points across the tide.
pub data AcrossTheTide { axis: Bearing }

// Returns the eastward end of the line along which the velocity varies most. The mean is taken out,
// so that a steady current across the tide doesn't turn that line. If there's no tide, it's the
// line of the steady flow, and still water has none.
pub fn principal_axis(measured: Record) -> Bearing? {
  claim if result is some(end) { end.tenths < half_turn }

  if measured.readings.all(reading => reading.speed == 0.0) { return none }

  var total = vec2(0.0, 0.0), total_weight = 0.0
  for i, reading in measured.readings {
    total += reading.velocity().scale(measured.weights[i])
    total_weight += measured.weights[i]
  }

  mean = total.scale(1.0 / total_weight)
  var variance = 0.0, shared_variance = 0.0, northward_excess = 0.0
  for i, reading in measured.readings {
    weight = measured.weights[i]
    swing = reading.velocity() - mean
    variance += weight * swing.length_squared()
    shared_variance += weight * swing.x * swing.y
    northward_excess += weight * (swing.y * swing.y - swing.x * swing.x)
  }

  axis = if (variance / total_weight).sqrt() < least_tide * mean.length() {
    Bearing.of_flow(total)
  } else {
    Bearing.from_degrees((2.0 * shared_variance).atan2(northward_excess).to_degrees() / 2.0)
  }

  if axis.tenths < half_turn { axis } else { axis.opposite() }
}

// Whether the user gave a bearing that's more than 80° from both ends of the tide's axis.
pub spec fn is_across(rough_flood: Bearing?, axis: Bearing?) -> Bool {
  rough_flood is some(given) and axis is some(end) and 800 < end.angle_to(given) < 1000
}

// Returns the end of the tide's axis that the flood goes toward.
pub fn flood_side(measured: Record, rough_flood: Bearing?) -> Bearing {
  claim if succeeds and rough_flood is some(given) { result.angle_to(given) <= 800 }
  claim if succeeds and rough_flood is none { result.tenths < 1800 }
  claim fails == is_across(rough_flood, principal_axis(measured))
  claim if succeeds and principal_axis(measured) is some(end) { result.tenths % 1800 == end.tenths }

  axis = principal_axis(measured) else return (rough_flood else north)
  rough = rough_flood else return axis
  side = axis.end_nearer(rough)
  if side.angle_to(rough) > max_rough_error { fail AcrossTheTide { axis } }

  side
}

// Each side has one of the two bearings that are square to the axis, so that naming the other side
// as the flood exactly swaps the streams.
fn stream_of(reading: Reading, floodward: Bearing, slack_speed: Speed) -> Stream {
  if reading.speed <= slack_speed { return :slack }
  if -quarter_turn <= floodward.turn_to(reading.toward) < quarter_turn { :flood } else { :ebb }
}

pub proof fn other_side_swaps_streams(reading: Reading, floodward: Bearing, slack_speed: Speed) {
  claim (stream_of(reading, floodward, slack_speed) is :flood)
    == (stream_of(reading, floodward.opposite(), slack_speed) is :ebb)
}

// Only slow water is slack, and no water is put in a stream that it runs against.
pub spec fn Streams.are_split_by(self, floodward: Bearing, slack_speed: Speed) -> Bool {
  every one in @slack { one.speed <= slack_speed }
    and every one in @flood {
      one.speed > slack_speed and floodward.angle_to(one.toward) <= 900
    }
    and every one in @ebb {
      one.speed > slack_speed and floodward.angle_to(one.toward) >= 900
    }
}

pub fn Streams.new(measured: Record, floodward: Bearing, slack_speed: Speed) -> Streams {
  // Each reading appears in exactly one of flood, ebb or slack.
  claim is_permutation(result.flood + result.ebb + result.slack, measured.readings)
  claim result.are_split_by(floodward, slack_speed)

  // So `other_side_swaps_streams` holds of these lists, and not just of the helper.
  claim every one in result.flood { stream_of(one, floodward, slack_speed) is :flood }
  claim every one in result.ebb { stream_of(one, floodward, slack_speed) is :ebb }

  var sorted = Streams { flood: [], ebb: [], slack: [], totals: [vec2(0.0, 0.0); 3] }
  for i, reading in measured.readings {
    stream = stream_of(reading, floodward, slack_speed)
    sorted.totals[Int(stream)] += reading.velocity().scale(measured.weights[i])
    match stream {
      :flood => sorted.flood.push(reading)
      :ebb => sorted.ebb.push(reading)
      :slack => sorted.slack.push(reading)
    }
  }

  sorted
}

pub fn Streams.readings(self, stream: Stream) -> [Reading] {
  match stream {
    :flood => @flood
    :ebb => @ebb
    :slack => @slack
  }
}

// Returns where a stream's water goes on the whole, or none if it has no readings.
pub fn Streams.direction(self, stream: Stream) -> Bearing? {
  if @readings(stream).is_empty() { return none }
  Bearing.of_flow(@totals[Int(stream)])
}

// Returns how far the ebb is from opposite the flood, in tenths of a degree clockwise.
pub fn misalignment(flood: Bearing, ebb: Bearing) -> Int {
  claim result.abs() == 1800 - flood.angle_to(ebb)
  claim flood.opposite().turned(result) == ebb

  flood.opposite().turn_to(ebb)
}
