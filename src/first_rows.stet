// Finds the row at which a place in the grid is first heard.

import ./score { Count, Place, max_count }

// Places that follow one another in an order, and are first heard one after another too.
type Run { start: Place, size: u16, first_heard: Size }

pub type FirstRows { runs: List<Run> }  // They're sorted by place.

pub fn FirstRows.get(self, place: Place) -> Int? {
  run = try @runs.get(@runs.partition_point(each => number_of(each.start) <= number_of(place)) - 1)
  offset = number_of(place) - number_of(run.start)
  if offset < run.size { run.first_heard + offset } else { none }
}

fn number_of(place: Place) -> Int { Int(place.order) * max_count + place.row }

// Makes a FirstRows from each row of a song in turn.
pub type Recorder { pub readonly order_count: Count, runs: List<Run> = [], is_heard: List<Bool> }
  where is_heard.size == order_count * max_count

pub fn Recorder.new(order_count: Count) -> Recorder {
  Recorder { order_count, is_heard: List.filled(order_count * max_count, false) }
}

pub fn Recorder.add(edit self, row: Size, place: Place) {
  proved require place.order < @order_count

  if replace(edit @is_heard[number_of(place)], true) { return }
  if edit @runs.last() is some(run)
      and run.start.order == place.order
      and Int(run.start.row) + run.size == place.row
      and run.first_heard + run.size == row {
    run.size += 1
  } else {
    @runs.push(Run { start: place, size: 1, first_heard: row })
  }
}

pub fn Recorder.finish(take self) -> FirstRows {
  var runs = take @runs
  runs.sort_by(run => number_of(run.start))
  runs.shrink_to_fit()
  FirstRows { runs }
}
