// What a crew may say on the mike, and how often.
import rate_limit { Bucket, BucketLimit }
import ./refusals { Refusal }
import ./sound { Letter }

pub const max_words_size = 200

// Everyone sees these, so they can't hold anything that would start a line or disturb a terminal.
pub type Words = Text
  where 1 <= it.size <= max_words_size and it.bytes.all(byte => byte is ' '..='~')

// Together these allow 150 lines at once. That and the game's 60 mentions leave room for a round,
// within the 256 announcements that a player may fall behind.
const own_limit = BucketLimit { n: 1, per: 5s, burst: 10 }
const spare_limit = BucketLimit { n: 1, per: 1s, burst: 90 }

// Each place has an allowance of its own, so that no crew can silence another. It outlasts the
// crew, so that leaving and joining again earns nothing. Any crew may use the spare one.
pub type Mike { own: List<Bucket>, spare: Bucket }

pub fn Mike.new(now: MonotonicTime) -> Mike {
  Mike {
    own: Letter.all.map(_ => Bucket.full(own_limit, now)),
    spare: Bucket.full(spare_limit, now),
  }
}

// What's left once that crew has said one more line.
pub fn Mike.after_line(self, letter: Letter, now: MonotonicTime) -> Mike fails Refusal {
  var next = copy self
  :wait(own_wait) = next.own[Int(letter)].try_take(own_limit, now) else return next
  :wait(spare_wait) = next.spare.try_take(spare_limit, now) else return next
  fail Refusal.too_much_talk(min(own_wait, spare_wait))
}
