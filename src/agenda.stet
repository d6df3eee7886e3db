// The requests of one policy's run, and what becomes of each. A request only proposes a move, as a
// policy does, so it can't get around the placement's rule.
import ./placement { Move, Placement }
import ./request { Request }

pub table Reason | message: Str {
  too_late       | "no packets follow that round's window"
  already_there  | "the bucket is already on that worker"
  cooling_off    | "the bucket is in its cooling-off period"
  no_help        | "the move wouldn't leave both workers below the busier one's load"
}

pub data Dropped { request: Request, reason: Reason }

pub type Agenda {
  // These are in order of their rounds, and each round's are in the order given.
  pub readonly waiting: Deque<Request>,
  pub readonly dropped: List<Dropped> = [],
}

pub fn Agenda.new(requests: [Request]) -> Agenda {
  Agenda { waiting: Deque.of(requests.sorted_by(request => request.round)) }
}

// Makes or drops each move that's requested for the placement's round, and returns those it made.
pub fn Agenda.make_moves(edit self, edit placement: Placement) -> List<Move> {
  var moves = List<Move>()
  while @waiting.first() is some(request) and request.round == placement.round {
    if placement.try_move(request.bucket, request.to) is some(move) {
      moves.push(move)
    } else {
      @dropped.push(Dropped { request, reason: why_refused(request, placement) })
    }

    @waiting.pop_front()
  }

  moves
}

fn why_refused(request: Request, placement: Placement) -> Reason {
  if placement.owners[request.bucket] == request.to { return :already_there }
  if placement.is_cooling_off(request.bucket) { :cooling_off } else { :no_help }
}

// Drops the requests that are left once the last window has ended.
pub fn Agenda.close(edit self) {
  while @waiting.pop_front() is some(request) {
    @dropped.push(Dropped { request, reason: :too_late })
  }
}
