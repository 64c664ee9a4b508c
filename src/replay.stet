// Plays a log of arrivals to a fuser, as if they were coming in live.
import ./fuser { Frame, Fuser, Lateness, Revision, is_late }
import ./ticks { Rate, Time }
import ./track { Sample }

pub data Sensor { name: Text, lateness: Lateness }

// `sensor` is a position in the list of sensors.
pub data Arrival { at: Time, sensor: Size, sample: Sample }

pub fn Arrival.is_late(self, sensor: Sensor) -> Bool { is_late(@sample.time, sensor.lateness, @at) }

pub type Event = emitted(Frame) | revised(Revision)

// True if the arrivals are in order of arrival, and each is from one of the sensors.
pub spec fn is_log_of(arrivals: [Arrival], sensors: [Sensor]) -> Bool {
  (every arrival in arrivals { arrival.sensor < sensors.size })
    and every later in 0..arrivals.size {
      every earlier in 0..later { arrivals[earlier].at <= arrivals[later].at }
    }
}

// Passes each event to `handle` as it happens.
pub fn replay<E>(rate: Rate, sensors: [Sensor], arrivals: [Arrival], handle: fn(Event) fails E) {
  proved require sensors.size > 0 and is_log_of(arrivals, sensors)

  var fuser = Fuser.new(rate, sensors.map(sensor => sensor.lateness))
  for arrival in arrivals {
    emit_before(edit fuser, arrival.at, handle)
    for revision in fuser.receive(arrival.sensor, arrival.sample) { handle(:revised(revision)) }
  }

  // The clock runs on after the log ends, so that the last ticks wait out their promises too.
  emit_before(edit fuser, Int.max_value(), handle)
}

fn emit_before<E>(edit fuser: Fuser, time: Int, handle: fn(Event) fails E) {
  fuser.wait_until(time)
  while fuser.emit() is some(frame) { handle(:emitted(frame)) }
}
