// How fast one connection's lines are read. Without a limit, one player's flood could overflow the
// outbox of another on a slow link.
import rate_limit { Bucket, BucketLimit }

const line_rate = BucketLimit { n: 5, per: 1s, burst: 20 }

pub type Pace { allowance: Bucket }

// A burst has to be saved up, or a flooder could get a new one by reconnecting.
pub fn Pace.new() -> Pace {
  var pace = Pace { allowance: Bucket.full(line_rate, Clock.monotonic()) }
  while pace.delay() is none { pace.count_line() }
  pace
}

// How long it is until another line may be read, or none if it may be now.
pub fn Pace.delay(self) -> Duration? {
  now = Clock.monotonic()
  if @allowance.remaining(line_rate, now) > 0 { return none }
  @allowance.time_until_refill(line_rate, now)
}

pub fn Pace.count_line(edit self) {
  if @allowance.try_take(line_rate, Clock.monotonic()) is not :allowed {
    panic("a line is only read once there's no delay")
  }
}
