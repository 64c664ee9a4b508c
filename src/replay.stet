// Plays a log of arrivals to a fuser, as if they were coming in live.
must only panic explicitly

part proofs/replay, proofs/promptness, proofs/signs

import ./curve { Curve, never_jumps }
import ./feed { Feed, Lateness, curve_starts_with_the_stream, is_late }
import ./fuser { Frame, Fuser, Revision, are_same_but_at, are_same_but_for, is_covered }
import ./orientation { Pose }
import ./settings { Settings }
import ./stream {
  Stream, count_for, has_both_sides, has_no_long_silence, has_sample, is_current, is_prompt,
  is_reopened, is_row_in, is_settled, is_signed_in, is_spanned, latest_pose, pose_before,
}
import ./ticks { Time, tick_time }
import ./track { Sample, Track }

pub data Sensor { name: Text, lateness: Lateness }

// `sensor` is a position in the list of sensors.
pub data Arrival { at: Time, sensor: Size, sample: Sample }

pub fn Arrival.is_late(self, sensor: Sensor) -> Bool { is_late(@sample.time, sensor.lateness, @at) }

pub type Event = emitted(Frame) | revised(Revision)

// True if the arrivals are in order of arrival, and each is from one of the sensors.
pub spec fn is_log_of(arrivals: [Arrival], sensors: [Sensor]) -> Bool {
  (every arrival in arrivals { arrival.sensor < sensors.size })
    and every later in 0..arrivals.size {
      every earlier in 0..later { arrivals[earlier].at <= arrivals[later].at }
    }
}

// Passes each event to `handle` as it happens, by way of a Stream, which holds it to the rules.
pub fn replay<E>(
  settings: Settings,
  sensors: [Sensor],
  arrivals: [Arrival],
  handle: fn(Event) fails E,
) -> Stream {
  proved require sensors.size > 0 and is_log_of(arrivals, sensors)
  proved require has_no_long_silence(arrivals, settings.max_gap, sensors.size)
  claim if succeeds { result.settings == settings and result.sensors == sensors }

  // Every arrival is taken in once, and in order.
  claim if succeeds { identical(result.log, arrivals) }

  // No tick is left out at the end, however long it has to wait.
  claim if succeeds {
    every now: Int { result.has_none_due(now) }
  }

  // The last row for each tick and sensor is the one that the whole log gives.
  claim if succeeds { result.is_up_to_date() }

  // A clock that hadn't been set can't make the stream run on through years with no samples.
  claim if succeeds { result.crosses_no_long_silence() }

  var fuser = Fuser.new(settings, sensors.map(sensor => sensor.lateness))
  var stream = Stream.new(settings, sensors)
  for position, arrival in arrivals {
    // The fuser's state is just what the stream's history implies.
    invariant is_in_step(fuser, stream)
    invariant identical(stream.log, arrivals[..position])

    // No tick has been kept waiting past its limit.
    invariant has_none_overdue(stream, stream.log, fuser.last_arrival)

    emit_before(edit fuser, edit stream, arrival.at, handle)
    proof none_overdue_after_arrival(fuser, stream, arrival)
    receive(edit fuser, edit stream, arrival, handle)
  }

  // The clock runs on after the log ends, so that the last ticks wait out their promises too.
  emit_before(edit fuser, edit stream, Int.max_value(), handle)
  proof last_rows_match_the_log(fuser, stream)
  proof stream_stays_near_samples(fuser, stream)
  stream
}

fn emit_before<E>(edit fuser: Fuser, edit stream: Stream, time: Int, handle: fn(Event) fails E) {
  proved require is_in_step(fuser, stream) and fuser.clock <= time
  proved require has_none_overdue(stream, stream.log, fuser.last_arrival)
  claim if succeeds { has_none_overdue(stream, stream.log, fuser.last_arrival) }
  claim if succeeds { is_in_step(fuser, stream) and fuser.clock == time }
  claim if succeeds and fuser.last_arrival < time { stream.has_none_due(time - 1) }
  claim identical(stream.log, old stream.log)

  proof waiting_keeps_ticks_certain(fuser.feeds, stream, fuser.clock, time)
  fuser.wait_until(time)
  spec var feeds = fuser.feeds
  while fuser.emit() is some(frame) {
    invariant is_in_step(fuser, stream) and fuser.clock == time and identical(feeds, fuser.feeds)
    invariant has_none_overdue(stream, stream.log, fuser.last_arrival)

    proof tracks_stay_in_step(feeds, fuser.feeds, stream, time, frame.tick)
    proof agree_on_certainty(fuser, stream)
    proof stamps_never_go_back(fuser, stream, frame)
    prove every sensor, pose in frame.poses {
      is_row_in(stream.log, stream.settings.max_gap, sensor, frame.time, pose)
    } by {
      agree_on_a_pose(fuser.feeds, stream.log, sensor, frame.time, pose)
    }

    proof poses_after_tick(fuser.feeds, stream.frames, stream.revisions, frame)
    proof signs_after_tick(feeds, fuser, stream.frames, stream.revisions, frame)
    proof new_tick_is_certain(fuser.feeds, stream, time, frame)
    proof next_tick_is_prompt(stream, fuser.last_arrival, frame)
    stream.emit(frame, handle)
    spec feeds = fuser.feeds
  }

  proof agree_on_certainty(fuser, stream)
}

fn receive<E>(edit fuser: Fuser, edit stream: Stream, arrival: Arrival, handle: fn(Event) fails E) {
  proved require is_in_step(fuser, stream) and fuser.clock == arrival.at
  proved require arrival.sensor < fuser.feeds.size
  proved require if fuser.last_arrival < arrival.at { stream.has_none_due(arrival.at - 1) }
  claim if succeeds { is_in_step(fuser, stream) and fuser.clock == arrival.at }
  claim if succeeds {
    fuser.last_arrival == arrival.at and identical(stream.frames, old stream.frames)
  }

  claim identical(stream.log, old stream.log + [arrival])

  proof last_rows_match_the_log(fuser, stream)
  stream.take_in(arrival)
  revisions = fuser.receive(arrival.sensor, arrival.sample)
  proof samples_after_arrival(old fuser.feeds, fuser.feeds, old stream.log, arrival)
  proof only_late_samples_reopen(old fuser.feeds, fuser.feeds, old stream, arrival)
  proof poses_after_revisions(
    old fuser.feeds,
    fuser.feeds,
    arrival.sensor,
    stream.frames,
    stream.revisions,
    revisions,
  )
  proof signs_after_revisions(
    old fuser.feeds,
    fuser.feeds,
    arrival.sensor,
    stream.frames,
    stream.revisions,
    revisions,
  )
  for position, revision in revisions {
    invariant stream.revisions == old stream.revisions + revisions[..position]
    invariant every tick: Int {
      count_for(tick, stream.revisions)
        == if revisions[..position].any(done => done.tick == tick) {
          fuser.revision_count(tick)
        } else {
          (old fuser).revision_count(tick)
        }
    }

    proof agree_on_a_pose(fuser.feeds, stream.log, arrival.sensor, revision.time, revision.pose)
    prove revision.sensor == arrival.sensor
    prove stream.frames[revision.tick - fuser.first_tick].time == revision.time
    proof revision_is_signed(fuser, stream.frames, old stream.revisions, revisions, position)
    spec done = revisions[..position]
    spec index = revision.tick - fuser.first_tick
    prove every each in done { each.tick < revision.tick }
    prove latest_pose(stream.frames[index], revision.sensor, old stream.revisions + done)
        != revision.pose by {
      if fuser.settings.is_continuous {
        changes_the_curve(
          old fuser.feeds,
          stream.frames,
          old stream.revisions,
          done,
          index,
          revision,
        )
      } else {
        is_a_change(old fuser.feeds, stream.frames, old stream.revisions, done, index, revision)
      }
    }

    proof uncertain_tick_was_reopened(
      old fuser.feeds,
      old stream,
      arrival,
      revision.tick - fuser.first_tick,
    )
    stream.revise(revision, handle)
  }

  prove stream.revisions == old stream.revisions + revisions
  prove has_same_poses(fuser.feeds, stream.frames, stream.revisions)
  prove has_same_signs(fuser.feeds, stream.frames, stream.revisions)
  prove has_same_revisions(fuser, stream.revisions)
  prove has_stamps_in_order(fuser, stream)
}
