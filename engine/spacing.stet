// Decides how much room to leave beneath a call whose rank has to be raised.
//
// Raising a rank visits the call's readers, and may raise theirs in turn. With no room, a
// calculation that keeps growing in one place would pay for that in every amendment. So a call
// whose move took many visits is given room the next time. Any amount of room gives the same
// answers.

import ./calls { CallId }
import ./journal { OldRank }
import ./states { Rank, top_rank }

// With fewer, the room that one call gets would be enough to push up all the same calls again.
const visits_per_rank = 4

// Only new calls earn room. Two calls that keep swapping which reads which would otherwise climb
// over each other's room, and soon push up everything that depends on them.
const room_per_new_call = 16

// An amendment that has made this many visits has met calls that are packed close together.
const visits_worth_gaps = 64

pub type Spacing {
  earned: Int = 0,
  // The most room that each of these gets when it's next raised. If it's dropped first, that goes
  // to the next call with its id, which does no harm.
  owed: Map<CallId, Int> = Map(),
  // Whether this amendment has given a call room that it was owed.
  has_paid: Bool = false,
}

pub fn Spacing.new() -> Spacing { Spacing {} }

pub fn Spacing.earn(edit self, added: Int) { @earned += added * room_per_new_call }

// `visits` is how many the amendment has made so far to keep calls in order.
pub fn Spacing.room_for(edit self, call: CallId, visits: Int) -> Rank {
  if @owed.swap_remove(call) is some(owed) {
    room = min(min(owed, @earned), top_rank)
    @earned -= room
    @has_paid = true
    return u32(room)
  }

  // Calls that are pushed up by that room have to close ranks, or the push would never stop. Others
  // spread out, ready for growth anywhere among them.
  if @has_paid { 0 } else { u32((visits / visits_worth_gaps).bit_width()) }
}

// Shares out room among the calls that an amendment raised, which caused its visits. Visits that
// came of making room don't count, or each amendment would set off the next.
pub fn Spacing.share_out(edit self, raised: [OldRank], visits: Int) {
  share = visits / (visits_per_rank * raised.size)
  if share > 0 and not @has_paid {
    for each in raised { @owed[each.call] = share }
  }

  @has_paid = false
}
