import extra/viewers/nesting

fn house() -> Job {
  Job { id: 1, started: Moment.epoch(), valves: typical_house }
}

fn feeder_of(job: Job, id: Int) -> Int? { job.valves.first_where(it => it.id == id)?.fed_by }

test "a valve needs a name of its own" {
  var job = house()
  expect job.add_valve("  ", none) fails :blank_name
  expect job.add_valve(" TOILET", none) fails :name_taken
  expect job.add_valve("service line", none) fails :name_taken
  job.edit_valve(5, "toilet ", 4)
  job.add_valve("Pool", 6)
  expect job.valves[4].name == "toilet"
    and job.valves[7] == Valve { id: 8, name: "Pool", fed_by: 6 }
}

test "a valve can move anywhere but downstream of itself" {
  var job = house()
  expect job.edit_valve(1, "Renamed", each(1, 4, 5)) fails :feeds_itself
  expect job == house()
  job.edit_valve(1, "House main", 7)
  expect feeder_of(job, 1) == 7
}

test "removing a valve joins up the pipe" {
  var job = house()
  job.log.toggle_valve(4)
  job.remove_valve(4)
  expect feeder_of(job, 5) == 1 and job.valves.size == 6 and job.log.current.closed.is_empty()
}

test "a valve that was closed for a reading can't be removed" {
  var job = house()
  job.log.toggle_valve(4)
  job.log.record_stillness(60_000)
  job.log.toggle_valve(4)
  expect job.remove_valve(4) fails :in_readings
}

test "a valve can't be plumbed to one that isn't listed" {
  var job = house()

  // The new valve's own id would be 8.
  missing = each(8, 99)
  expect job.add_valve("Pool", missing) fails :no_feeder
  expect job.move_valve(5, missing) fails :no_feeder
}

type Id = Int where 1 <= it <= 7

test "a move is made or refused just as the tree that it's dragged in expects" (
  moves: List<(Id, Id?, Id?)>,
) {
  var job = house(), expected = copy typical_house
  for (id, feeder, next) in moves {
    drag = nesting.Move {
      id: "{id}",
      parent: feeder.map(it => "{it}"),
      before: next.map(it => "{it}"),
    }

    is_allowed = drag.apply(
      edit expected,
      valve => "{valve.id}",
      valve => valve.fed_by.map(it => "{it}"),
      (valve, parent) => Valve { ..valve, fed_by: parent?.to_int() },
    )

    if is_allowed {
      job.move_valve(id, feeder, ahead_of: next)
    } else {
      expect job.move_valve(id, feeder, ahead_of: next) fails :feeds_itself
    }

    expect job.valves == expected
  }
}
