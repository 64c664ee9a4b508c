// Records how long after its event time each tick became final. A long stream has more ticks than a
// picture has room for, so neighbouring ticks are merged into columns, which keep the worst case.
import ./replay { Event }

pub data Column {
  first_tick: Int,
  last_tick: Int,
  // The longest wait for a tick to be emitted, and the sensor that it waited for.
  wait: Int,
  waited_for: Size,
  revisions: Int = 0,
  // The longest wait for a revision, if there was one.
  revision_wait: Int = 0,
}

pub type MaxColumns = Int where it >= 2 and it % 2 == 0

pub type Finality {
  max_columns: MaxColumns,
  pub readonly columns: List<Column> = [],
  // The last column may have fewer.
  pub readonly ticks_per_column: Int = 1,
}

pub fn Finality.new(max_columns: MaxColumns) -> Finality { Finality { max_columns } }

// The events have to come in the stream's order.
pub fn Finality.add(edit self, event: Event) {
  match event {
    :emitted(frame) => @append(Column {
      first_tick: frame.tick,
      last_tick: frame.tick,
      wait: frame.emitted_at - frame.time,
      waited_for: frame.waited_for,
    })
    :revised(revision) => {
      position = (revision.tick - @columns[0].first_tick) / @ticks_per_column
      edit column = @columns[position]
      column.revisions += 1
      column.revision_wait = max(column.revision_wait, revision.emitted_at - revision.time)
    }
  }
}

fn Finality.append(edit self, tick: Column) {
  if @columns.last() is some(last) and tick.first_tick - last.first_tick < @ticks_per_column {
    @columns[@columns.size - 1] = merged(last, tick)
    return
  }

  if @columns.size == @max_columns {
    @columns = @columns.chunks(2).map(pair => merged(pair[0], pair[1]))
    @ticks_per_column *= 2
  }

  @columns.push(tick)
}

fn merged(left: Column, right: Column) -> Column {
  slower = if right.wait > left.wait { right } else { left }
  Column {
    first_tick: left.first_tick,
    last_tick: right.last_tick,
    wait: slower.wait,
    waited_for: slower.waited_for,
    revisions: left.revisions + right.revisions,
    revision_wait: max(left.revision_wait, right.revision_wait),
  }
}
