import extra/viewers/nesting

fn house() -> Job {
  Job { id: 1, started: Moment.epoch(), valves: typical_house }
}

fn feeder_of(job: Job, id: Int) -> Int? { job.valves.first_where(it => it.id == id)?.fed_by }

test "a valve needs a name of its own" {
  var job = house()
  expect job.add_valve("  ", none) fails :blank_name
  expect job.add_valve(" TOILET", none) fails :name_taken
  expect job.add_valve("service line", none) fails :name_taken
  job.edit_valve(5, "toilet ", 4)
  job.add_valve("Pool", 6)
  expect job.valves[4].name == "toilet"
    and job.valves[7] == Valve { id: 8, name: "Pool", fed_by: 6 }
}

test "not even the first valve can take the service line's name" {
  var job = Job(1, Moment.epoch())
  expect job.add_valve("Service line", none) fails :name_taken
  job.add_valve("Whole property", none)
  expect Pipework(job.valves).branches.map(it => it.name) == ["Service line", "Whole property"]
}

test "a valve can move anywhere but downstream of itself" {
  var job = house()
  expect job.edit_valve(1, "Renamed", each(1, 4, 5)) fails :feeds_itself
  expect job == house()
  job.edit_valve(1, "House main", 7)
  expect feeder_of(job, 1) == 7
}

test "removing a valve joins up the pipe" {
  var job = house()
  job.log.toggle_valve(4)
  job.remove_valve(4)
  expect feeder_of(job, 5) == 1 and job.valves.size == 6 and job.log.current.closed.is_empty()
}

test "a valve that was closed for a reading can't be removed" {
  var job = house()
  job.log.toggle_valve(4)
  job.log.record_stillness(60_000)
  job.log.toggle_valve(4)
  expect job.remove_valve(4) fails :in_readings
}

test "a valve can't be plumbed to one that isn't listed" {
  var job = house()

  // The new valve's own id would be 8.
  missing = each(8, 99)
  expect job.add_valve("Pool", missing) fails :no_feeder
  expect job.move_valve(5, missing) fails :no_feeder
}

fn seized_names(job: Job) -> List<Text> {
  Pipework(job.valves).branches.filter(it => it.is_seized).map(it => it.name)
}

test "only an open valve can be ticked, though it needn't have water" {
  var job = house()
  job.log.toggle_valve(4)
  expect job.set_seized(4, true) fails :is_closed
  job.set_seized(4, false)
  job.set_seized(5, true)
  expect seized_names(job) == ["Toilet"]
}

test "a tick stays through a rename and a move, and can be taken off" {
  var job = house()
  job.set_seized(5, true)
  job.edit_valve(5, "Hose", 6)
  job.move_valve(5, none, ahead_of: 1)
  expect seized_names(job) == ["Hose"]
  job.set_seized(5, false)
  expect seized_names(job).is_empty()
}

test "a new valve doesn't get the tick of a removed one with the same id" {
  var job = house()
  job.set_seized(7, true)
  job.remove_valve(7)
  job.add_valve("Pool", none)
  expect job.valves[6].id == 7 and seized_names(job).is_empty()
}

test "the log can close any valve but a seized one" {
  var job = house(), log = Logbook()
  job.set_seized(5, true)
  id = each(4, 5)
  log.toggle_valve(id)
  job.set_log(log)
  expect job.log.current.closed.has(id) == (id == 4)
}

expect json.decode<Valve>(`{"id":1,"name":"House","fed_by":null}`)
  == Valve { id: 1, name: "House", is_seized: false }

type Id = Int where 1 <= it <= 7

test "a move is made or refused just as the tree that it's dragged in expects" (
  moves: List<(Id, Id?, Id?)>,
) {
  var job = house(), expected = copy typical_house
  for (id, feeder, next) in moves {
    drag = nesting.Move {
      id: "{id}",
      parent: feeder.map(it => "{it}"),
      before: next.map(it => "{it}"),
    }

    is_allowed = drag.apply(
      edit expected,
      valve => "{valve.id}",
      valve => valve.fed_by.map(it => "{it}"),
      (valve, parent) => Valve { ..valve, fed_by: parent?.to_int() },
    )

    if is_allowed {
      job.move_valve(id, feeder, ahead_of: next)
    } else {
      expect job.move_valve(id, feeder, ahead_of: next) fails :feeds_itself
    }

    expect job.valves == expected
  }
}
