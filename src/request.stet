// A move that an operator asks for, and how it's written.
import ./address { parse_number }
import ./packet { BucketId, WorkerId }

pub type Round = Int where 1 <= it <= 1_000_000_000_000_000

pub data Request { round: Round, bucket: BucketId, to: WorkerId }

// A request can only be written in one way, so this is the text that it was read from.
pub Request is Shown {
  fn text(self) -> Text { "{@round}:{@bucket}:{@to}" }
}

pub Request is FromText {
  misfit = "must be ROUND:BUCKET:WORKER, with a round from 1 to 10^15, a bucket and a worker that exist, and no sign or leading zero"

  fn read(text: Str) -> Request? {
    [round, bucket, to] = text.split(':').list() else return none
    Request {
      round: try Round.of(try parse_number(round)),
      bucket: try BucketId.of(try parse_number(bucket)),
      to: try WorkerId.of(try parse_number(to)),
    }
  }
}
