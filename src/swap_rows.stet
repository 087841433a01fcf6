// How a swap is saved.
import time
import server/store
import ../share/homes { Home }
import ../share/money { Euros }
import ../share/months { Years }
import ../share/stages { Stage }

// A household, with its listing as that stood when the swap was proposed.
pub data Party { member_id: Text, home: Home }

pub data Terms { downsizer: Party, grower: Party, contribution: Euros }

pub data Step { stage: Stage, at: Moment, by_id: Text }

// `history` has a step for each stage so far, beginning with the proposal.
pub data Swap {
  terms: Terms,
  proposer_id: Text,
  stage: Stage,
  history: List<Step>,
  moving_day: time.Date? = none,
  office_note: Text = "",  // why it was declined
}

// The office has cut a completed swap's contribution short. The swap still says what was agreed.
pub data EarlyEnd { last_month: time.YearMonth, reason: Text }

pub fn Swap.after(self, step: Step) -> Swap {
  Swap { ..self, stage: step.stage, history: @history + [step] }
}

// It's none if there's no end, or no contribution.
pub fn Terms.years(self) -> Years? {
  if @contribution == 0 { none } else { @downsizer.home.wish.years }
}

pub fn Terms.involves(self, member_id: Str) -> Bool {
  member_id == @downsizer.member_id or member_id == @grower.member_id
}

pub fn Terms.partner_of(self, member_id: Str) -> Party {
  if member_id == @downsizer.member_id { @grower } else { @downsizer }
}

pub fn Terms.is_between(self, one: Party, other: Party) -> Bool {
  (@downsizer == one and @grower == other) or (@downsizer == other and @grower == one)
}

// The `held` indexes have only the swaps that are agreed and not yet over. They answer
// `State.is_in_agreed_swap` and `State.is_flat_in_agreed_swap`.
pub data SwapIndexes {
  member: store.Index<Text>,
  pair: store.Index<(Text, Text)>,  // the two members, each way round
  moved_member: store.Index<Text>,  // only the swaps that are completed
  held_member: store.Index<Text>,
  held_flat: store.Index<Int>,
}

pub SwapIndexes is store.Indexes<Text, Swap> {
  fn add_keys(edit self, _id: Text, swap: Swap) {
    // The rules count by these indexes, so only this claim would notice a swap that's left out.
    claim if swap.stage is :agreed | :approved {
      @held_flat.has(swap.terms.downsizer.home.flat_number)
        and @held_flat.has(swap.terms.grower.home.flat_number)
        and @held_member.has(swap.terms.downsizer.member_id)
        and @held_member.has(swap.terms.grower.member_id)
    }

    Terms { downsizer, grower, .. } = swap.terms
    @member.add(downsizer.member_id)
    @member.add(grower.member_id)
    @pair.add((downsizer.member_id, grower.member_id))
    @pair.add((grower.member_id, downsizer.member_id))
    if swap.stage is :completed {
      @moved_member.add(downsizer.member_id)
      @moved_member.add(grower.member_id)
    }

    if not swap.stage.holds_flats { return }
    @held_member.add(downsizer.member_id)
    @held_member.add(grower.member_id)
    @held_flat.add(downsizer.home.flat_number)
    @held_flat.add(grower.home.flat_number)
  }
}
