// How fast a firm may send requests, so that it can't bury a rival in notices.
//
// A request tells another dealer of 20 endings and 20 new talks at most, one of each for every
// interest. A SETTLE adds a notice, but ends no talk. So at the usual pace a full allowance puts
// that dealer 8,000 notices behind, and the refill adds 800 a second. Both are within what a dealer
// who reads 1,000 lines a second can take.
import rate_limit { Bucket, BucketLimit, Decision }
import ./terms { Firm }

pub type Pace = Int where 1 <= it <= 1_000_000  // Requests a second.

pub const usual: Pace = 20

// These belong to the firms and not to their calls, so dialing again doesn't refill one.
pub shared port Allowances = Buckets { spend }

pub type Buckets { refill: BucketLimit, buckets: Map<Firm, Bucket> }

pub fn full_allowances(firms: [Firm], pace: Pace) -> Buckets {
  refill = BucketLimit { n: pace, per: 1s, burst: 10 * pace }
  Buckets { refill, buckets: Map.of(firms, firm => (firm, Bucket.full(refill, Clock.monotonic()))) }
}

// Spends one request, or else says how long it will be until the firm has one.
pub fn Buckets.spend(edit self, firm: Firm) -> Decision {
  edit bucket = @buckets.get(firm) else panic("every firm that can sign in has an allowance")
  bucket.try_take(@refill, Clock.monotonic())
}
