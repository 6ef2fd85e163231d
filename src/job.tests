import ./tides { Reading }
import ./times { Times }
import ../tests/samples { taxi }

const scale = Scale.new(0, 639)
const quay = Stop { junction: JunctionId(0) }

fn minute(count: Int) -> Moment { Moment.epoch() + 1m * count }

fn hourly(heights: [Height]) -> TideTable {
  TideTable.new(List.filled_by(heights.size, i => Reading {
    time: minute(60 * i),
    height: heights[i],
  }))
}

// The first and last minutes at which a boat that arrives at this one may leave.
fn leavings(stop: Stop, arrival: Int) -> List<(Int, Int)> {
  links = stop.links(taxi, scale, hourly([100, 205, 390, 205, 100]))
  windows = Times.only(minute(arrival)).after(links).windows
  windows.map(window => (window.first.seconds() / 60, window.last.seconds() / 60))
}

test "a stay begins from the earliest time to the latest, and ends within the table" {
  stop = Stop { ..quay, stay: 10m, earliest: minute(30), latest: minute(40) }
  expect leavings(stop, 0) == [(40, 240)] and leavings(stop, 40) == [(50, 240)]
  expect leavings(stop, 41).is_empty()
  expect leavings(Stop { ..quay, stay: 10m }, 230) == [(240, 240)]
  expect leavings(Stop { ..quay, stay: 10m }, 231).is_empty()
}

test "the waits before and after a stay are added together" {
  stop = Stop { ..quay, stay: 10m, earliest: minute(30), longest_wait: 20m }
  expect leavings(stop, 25) == [(40, 55)] and leavings(stop, 10) == [(40, 40)]
  expect leavings(stop, 9).is_empty()
}

test "a boat has to float throughout a level, and touching the bed isn't floating" {
  expect leavings(Stop { ..quay, berth_depth: 601 }, 60) == [(60, 180)]
  expect leavings(Stop { ..quay, berth_depth: 601 }, 59).is_empty()
  expect leavings(Stop { ..quay, berth_depth: 600 }, 60).is_empty()
  expect leavings(Stop { ..quay, berth_depth: 600 }, 120) == [(120, 120)]
}

test "a job's faults are reported in order" {
  backward = Stop { ..quay, earliest: minute(1), latest: minute(0) }
  stormy = hourly([100, 640])
  expect Job { ready: minute(-1), stops: [] }.check(stormy, scale) fails :no_stops
  expect Job { ready: minute(-1), stops: [quay, backward, backward] }.check(
    stormy, scale,
  ) fails :latest_before_earliest(1)
  expect Job { ready: minute(-1), stops: [quay] }.check(stormy, scale) fails :ready_not_forecast

  job = Job { ready: minute(60), stops: [quay] }
  expect job.check(stormy, scale) fails :off_scale(640)
  expect job.check(hourly([-1, 100]), scale) fails :off_scale(-1)
  job.check(hourly([0, 639]), scale)
}
