// The months in which a swap's contribution is paid.
import time
import ../share/months { Month, Schedule, Span }
import ./secrets
import ./state { State }
import ./swap_rows { Swap, Terms }

// Returns none if the swap has no contribution, or no moving day.
pub fn of(db: State, id: Str, swap: Swap) -> Schedule? {
  claim (result is none) == (swap.terms.contribution == 0 or swap.moving_day is none)
  claim if result is some(schedule) {
    every month: Month {
      schedule.agreed.has(month) == is_in_term(swap, month)
        and schedule.actual.has(month) == is_due(db, id, swap, month)
    }
  }

  // Nobody pays for more months than they agreed to.
  claim if result is some(schedule) and swap.terms.downsizer.home.wish.years is some(years) {
    schedule.actual.payment_count() is some(count) and 0 <= count <= 12 * years
  }

  if swap.terms.contribution == 0 { return none }
  agreed = Span.starting(months.first_from(try swap.moving_day), swap.terms.years())
  ending = db.early_ends.get(id)
  allowed = ending.map(it => agreed.ending_by(months.of(it.last_month))) else agreed
  actual =
    receivers_next_start(db, id, swap).map(start => allowed.ending_by(start - 1)) else allowed
  Schedule { agreed, actual, office_reason: ending?.reason, has_receiver_moved: actual != allowed }
}

// The first month of the next swap that the receiver completed. It's looked up, and not saved at
// that handover, so that it also covers the handovers that an earlier release recorded.
fn receivers_next_start(db: State, id: Str, swap: Swap) -> Month? {
  next_id = try db.move_after(swap.terms.downsizer.member_id, id)
  next = db.swaps.get(next_id) else panic("no swap is ever deleted")
  months.first_from(try next.moving_day)
}

// Whether completing a swap with this moving day would shorten a contribution that the member pays.
pub fn would_shorten(db: State, payer_id: Str, next: Terms, day: time.Date) -> Bool {
  claim result == any id: Text {
    db.swaps.row(id) is some(swap)
      and is_paid_by(swap, payer_id)
      and next.involves(swap.terms.downsizer.member_id)
      and is_due_from(db, id, swap, day)
  }

  db.swaps.all_with_key(it => it.moved_member, payer_id).to_list().any(((id, swap)) => {
    swap.terms.grower.member_id == payer_id
      and next.involves(swap.terms.downsizer.member_id)
      and would_end(db, id, swap, day)
  })
}

// Whether a move by its receiver on this day would end a swap's contribution early.
pub fn would_end(db: State, id: Str, swap: Swap, day: time.Date) -> Bool {
  claim result == is_due_from(db, id, swap, day)

  schedule = of(db, id, swap) else return false
  spec soonest = max(months.first_from(day), schedule.actual.first)
  prove if schedule.actual.has(soonest) {
    is_due(db, id, swap, soonest) and begins_on_or_after(soonest, day)
  }

  schedule.is_cut_by_move(day)
}

// ## What the months have to be
// None of this runs, and it calls nothing in share/months.stet, so one slip can't fool both.

pub spec fn is_due(db: State, id: Str, swap: Swap, month: Int) -> Bool {
  is_in_term(swap, month)
    and (if db.early_ends.row(id) is some(ending) {
      month < 12 * ending.last_month.year + ending.last_month.month
    })
    and not has_moved_again(db, swap.terms.downsizer.member_id, id, month)
}

spec fn is_due_from(db: State, id: Str, swap: Swap, day: time.Date) -> Bool {
  any month: Month {
    is_due(db, id, swap, month) and begins_on_or_after(month, day)
  }
}

pub spec fn is_paid_by(swap: Swap, member_id: Str) -> Bool {
  swap.stage is :completed and swap.terms.grower.member_id == member_id
}

spec fn is_in_term(swap: Swap, month: Int) -> Bool {
  swap.terms.contribution != 0
    and swap.moving_day is some(day)
    and begins_on_or_after(month, day)
    and if swap.terms.downsizer.home.wish.years is some(years) {
      not begins_on_or_after(month - 12 * years, day)
    }
}

spec fn begins_on_or_after(month: Int, day: time.Date) -> Bool {
  days_month = 12 * day.year + day.month - 1
  month > days_month or (month == days_month and day.day == 1)
}

// Whether the next swap that the member completed after `id` had its first month by then.
pub spec fn has_moved_again(db: State, member_id: Str, id: Str, month: Int) -> Bool {
  any next_id: Text {
    next_id > id
      and secrets.is_move_of(db, member_id, next_id)
      and (every between: Text {
        if id < between < next_id { not secrets.is_move_of(db, member_id, between) }
      })
      and db.swaps.row(next_id)?.moving_day is some(day)
      and begins_on_or_after(month, day)
  }
}
