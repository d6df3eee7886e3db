// The requests of one policy's run, and what becomes of each. A request only proposes a move, as a
// policy does, so it can't get around the placement's rule.
import ./placement { Move, Placement }
import ./request { Request }

pub table Reason | message: Str {
  too_late       | "no packets follow that round's window"
  already_there  | "the bucket is already on that worker"
  cooling_off    | "the bucket is in its cooling-off period"
  no_help        | "the move wouldn't leave both workers below the busier one's load"
}

pub data Dropped { request: Request, reason: Reason }

pub type Agenda {
  // These are in order of their rounds, and each round's are in the order given.
  pub readonly waiting: Deque<Request>,
  pub readonly dropped: List<Dropped> = [],

  // All of the run's requests, and every move that `make_moves` has returned.
  pub readonly given: ProofOnly<List<Request>>,
  pub readonly made: ProofOnly<List<Move>> = proof_only([]),
}
  claim every method { @given == old @given }
  claim every method except [make_moves] { @made == old @made }
  claim every j, later in @waiting.items() {
    every i in 0..j { @waiting.items()[i].round <= later.round }
  }

  // No request is lost or answered twice, and no move is made that wasn't asked for.
  claim every request: Request {
    @given.count(each => each == request)
      == @waiting.items().count(each => each == request) + answers_to(request, @made, @dropped)
  }

// How many times a request has been carried out or dropped.
pub spec fn answers_to(request: Request, made: [Move], dropped: [Dropped]) -> Int {
  made.count(
    move => (move.round, move.bucket, move.to) == (request.round, request.bucket, request.to)
  ) + dropped.count(each => each.request == request)
}

// No request for this round or an earlier one is still waiting, or has been called too late.
pub spec fn Agenda.has_judged_through(self, round: Int) -> Bool {
  every request in @waiting.items() { request.round > round }
    and every each in @dropped { each.reason != :too_late and each.request.round <= round }
}

pub fn Agenda.new(requests: [Request]) -> Agenda {
  claim result.given == requests and result.made.is_empty() and result.has_judged_through(0)

  Agenda {
    waiting: Deque.of(requests.sorted_by(request => request.round)),
    given: proof_only(requests),
  }
}

// Makes or drops each move that's requested for the placement's round, and returns those it made.
pub fn Agenda.make_moves(edit self, edit placement: Placement) -> List<Move> {
  claim placement.accepted == old placement.accepted + result and @made == old @made + result
  claim placement.loads == old placement.loads and placement.round == old placement.round
  claim if (old self).has_judged_through(placement.round - 1) {
    @has_judged_through(placement.round)
  }

  // A request is only dropped here if the placement refuses its move.
  claim before why_refused(request, now) { not now.may_move(request.bucket, request.to) }
  claim @dropped.size == old @dropped.size + why_refused.calls.size

  var moves = List<Move>()
  while @waiting.first() is some(request) and request.round == placement.round {
    if placement.try_move(request.bucket, request.to) is some(move) {
      moves.push(move)
      @made = proof_only(@made + [move])
    } else {
      @dropped.push(Dropped { request, reason: why_refused(request, placement) })
    }

    @waiting.pop_front()
  }

  moves
}

fn why_refused(request: Request, placement: Placement) -> Reason {
  if placement.owners[request.bucket] == request.to { return :already_there }
  if placement.is_cooling_off(request.bucket) { :cooling_off } else { :no_help }
}

// Drops the requests that are left once the last window has ended.
pub fn Agenda.close(edit self) {
  claim @waiting.is_empty()
  claim @dropped
    == old @dropped + (old @waiting).items().map(request => Dropped { request, reason: :too_late })

  while @waiting.pop_front() is some(request) {
    @dropped.push(Dropped { request, reason: :too_late })
  }
}
