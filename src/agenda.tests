import ./placement { Load }
import ./scenario { Scenario }

// Has a round for each window's loads, and then ends the run. Returns the moves, and then the
// dropped requests. Even buckets start on worker 0, and odd ones on worker 1.
fn fates(requests: Str, windows: [[Load; 4]], cooldown: Size = 0) -> List<Text> {
  // The command refuses any other request before a run begins.
  require requests.words()
    .all(text => Request.read(text) is some(own) and own.bucket < 4 and own.to < 2)

  var agenda = Agenda.new(requests.words().map(text => Request.read(text) else panic("it's valid")))
  var placement = Placement.new(Scenario { workers: 2, buckets: 4, cooldown })
  var lines = List<Text>()
  for loads in windows {
    placement.begin_round(loads)
    for move in agenda.make_moves(edit placement) {
      lines.push("{move.round}:{move.bucket}:{move.to} moved")
    }
  }

  agenda.close()
  lines + agenda.dropped.map(dropped => "{dropped.request} {dropped.reason.name}")
}

test "a request is carried out only if it lowers the busier worker's load" {
  expect fates("1:0:1", [[30, 69, 70, 0]]) == ["1:0:1 moved"]
  expect fates("1:0:1", [[30, 70, 70, 0]]) == ["1:0:1 no_help"]
  expect fates("1:0:1", [[30, 200, 70, 0]]) == ["1:0:1 no_help"]
  expect fates("1:0:1", [[0, 20, 70, 0]]) == ["1:0:1 no_help"]
  expect fates("1:0:0", [[30, 20, 70, 0]]) == ["1:0:0 already_there"]
}

test "a round's requests are judged in the order given, each with the earlier ones counted" {
  expect fates("1:2:1 1:0:1", [[30, 20, 70, 0]]) == ["1:2:1 moved", "1:0:1 no_help"]
  expect fates("1:0:1 1:2:1", [[30, 20, 70, 0]]) == ["1:0:1 moved", "1:2:1 no_help"]
  expect fates("1:2:1 1:1:0", [[30, 20, 70, 0]]) == ["1:2:1 moved", "1:1:0 moved"]
  expect fates("1:1:0 1:2:1", [[30, 20, 70, 0]]) == ["1:2:1 moved", "1:1:0 no_help"]
}

test "a bucket moves once in a round, however often it's asked to" {
  expect fates("1:0:1 1:0:1 1:0:0", [[30, 20, 70, 0]])
    == ["1:0:1 moved", "1:0:1 already_there", "1:0:0 cooling_off"]
}

test "a requested move starts a cooling-off period, and a dropped request doesn't" {
  windows: List<[Load; 4]> = [[30, 20, 70, 0], [30, 500, 0, 0], [30, 500, 0, 0]]
  expect fates("3:0:0 2:0:0 1:0:1", windows, cooldown: 1)
    == ["1:0:1 moved", "3:0:0 moved", "2:0:0 cooling_off"]
  expect fates("1:1:0 2:3:0", windows, cooldown: 9) == ["1:1:0 no_help", "2:3:0 no_help"]
  expect fates("1:1:0 2:1:0", [[30, 20, 70, 0], [0, 20, 0, 70]], cooldown: 9)
    == ["2:1:0 moved", "1:1:0 no_help"]
}

test "a request whose round never comes is dropped" {
  expect fates("1000000000000000:0:1 2:0:1 2:0:0", [[30, 20, 70, 0]])
    == ["2:0:1 too_late", "2:0:0 too_late", "1000000000000000:0:1 too_late"]
}
