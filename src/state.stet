// What the server saves, and the rules that it follows. Rows are held in memory, and each change is
// synced to a log on disk before the reply is sent.
import server/members
import server/private_rows { Private }
import server/saved_state
import server/store
import ../share/contacts { Phone, Postcode, Street }
import ../share/homes { Home }
import ../share/stages { Standing }
import ./roles { Role }
import ./rules
import ./secrets
import ./swap_rows { EarlyEnd, Swap, SwapIndexes }

// A form shows the message that follows each `where`.
pub type UserName = Text
  where not it.is_blank() and it.char_count() <= 100, "Enter a name of up to 100 characters."

pub data Listing {
  email: Text,
  home: Home,
  standing: Standing = :unchecked,
  sent_at: Moment,         // when it last went to the office
  office_note: Text = "",  // why it was last sent back
}

// An unchecked listing may name any flat, or a refusal would tell a stranger which ones are listed.
pub data ListingIndexes { checked_flat: store.Index<Int> }

pub ListingIndexes is store.Indexes<Text, Listing> {
  fn add_keys(edit self, _owner_id: Text, listing: Listing) {
    if listing.standing.is_checked { @checked_flat.add_unique(listing.home.flat_number) }
  }
}

pub data SavedContact { street: Street, postcode: Postcode, phone: Phone }

pub type State {
  // These three are by member id.
  pub names: store.Table<Text, UserName> = store.Table(),
  pub listings: store.Table<Text, Listing, store.InMemory, ListingIndexes> = store.Table(),
  pub contacts: store.Table<Text, Private<SavedContact>> = store.Table(),

  pub swaps: store.Table<Text, Swap, store.InMemory, SwapIndexes> = store.Table(),  // by id
  pub early_ends: store.Table<Text, EarlyEnd> = store.Table(),  // by the swap's id
}

pub State is store.Tables

// A swap counts as agreed until it's over, so also once it's approved. Two accounts can list one
// flat, so this isn't the same as its owner's being in one.
pub fn State.is_flat_in_agreed_swap(self, flat_number: Int) -> Bool {
  claim result == secrets.is_flat_in_agreed_swap(self, flat_number)

  @swaps.count_by(it => it.held_flat, flat_number) > 0
}

pub fn State.is_in_agreed_swap(self, member_id: Str) -> Bool {
  claim result == secrets.is_in_agreed_swap(self, member_id)

  @swaps.count_by(it => it.held_member, member_id) > 0
}

// A member's home, if others may propose a swap with it.
pub fn State.home_on_offer(self, owner_id: Str) -> Home? {
  listing = try @listings.get(owner_id)
  is_free = not @is_flat_in_agreed_swap(listing.home.flat_number)
  if listing.standing is :on_board and is_free { listing.home } else { none }
}

pub fn State.homes_on_offer(self) -> List<(Text, Home)> {
  claim every id: Text {
    (secrets.on_offer(self, id) is not none) == result.any(row => row.0 == id)
  }

  @listings.all().keys().filter_map(id => @home_on_offer(id).map(home => (id, home)))
}

// The swap that a member completed last. They complete theirs in the order of the ids, since an
// agreement makes their other proposals lapse, and no decline is taken back after a later move.
pub fn State.last_move(self, member_id: Str) -> (Text, Swap)? {
  claim if result is some((id, swap)) {
    identical(@swaps.row(id), some(swap)) and secrets.is_move_of(self, member_id, id)
  }

  claim every id: Text {
    if secrets.is_move_of(self, member_id, id) { result is some((last_id, _)) and id <= last_id }
  }

  @swaps.all_with_key(it => it.moved_member, member_id).reversed().limit(1).to_list().first()
}

// The id of the first swap that a member completed after this one.
pub fn State.move_after(self, member_id: Text, swap_id: Text) -> Text? {
  claim if result is some(id) { secrets.is_move_of(self, member_id, id) and id > swap_id }
  claim every id: Text {
    if secrets.is_move_of(self, member_id, id) and id > swap_id {
      result is some(next_id) and next_id <= id
    }
  }

  later = @swaps.all_with_key(it => it.moved_member, member_id).after(swap_id)
  prove every id: Text {
    (later.rows_left().get(id) is not none)
      == (id > swap_id and secrets.is_move_of(self, member_id, id))
  }

  later.limit(1).keys().first()
}

// Whether either household of a declined swap has said no to the other since the decline.
pub fn State.someone_said_no_since(self, id: Text, declined: Swap) -> Bool {
  claim result == secrets.someone_said_no_since(self, id, declined)

  pair = (declined.terms.downsizer.member_id, declined.terms.grower.member_id)
  is_first_decline = declined.history.count(step => step.stage is :declined) == 1

  // The clock can be set back, so the ids count too. A swap with a greater id was proposed later,
  // and these two couldn't propose again until this one was first declined. So a no to that swap
  // came after the first decline, whatever its time. After a second, only the clock can tell.
  @swaps.all_with_key(it => it.pair, pair).to_list().any(((other_id, other)) => {
    other.stage is :turned_down | :withdrawn | :called_off
      and other.history.last() is some(no)
      and declined.terms.involves(no.by_id)
      and ((declined.history.last() is some(decline) and no.at >= decline.at)
        or (is_first_decline and other_id > id))
  })
}

pub const database = saved_state.Database<State>.new()

// Users sign in with an email address that they've shown is theirs. Their session is in a cookie.
pub const store_options: saved_state.Options = saved_state.Options {
  members: members.Options {
    token_transport: :cookie,
    names: :confirmed_emails,
    // So that an admin who leaves can be removed by another. Any admin can then demote or disable
    // the rest, so say that in your README.
    top_role: Role.admin.rank(),
  },
}

pub State is saved_state.Stored {
  keeps_members = true
  keeps_jobs = true
  staff_role = Role.staff.rank()  // The lowest rank for an export that takes `Staff`.

  // This runs after every change, whichever mutation, job or sign-up made it. If a rule is broken,
  // nothing is saved. Each `proved require` shows that no change ever breaks that rule.
  fn rules(before: State, after: State, edit tx: saved_state.Tx) {
    // A new table won't compile until it's listed here, which is a reminder to give it a rule.
    State { names: _, listings: _, contacts: _, swaps: _, early_ends: _ } = after

    tx.guard_rule("only staff can set someone else's name", rules.only_own_name(before, after, tx))

    own_listing = rules.only_own_listing(before, after, tx)
    kept_own_listing = tx.keeps_rule("only its owner can change what a listing says", own_listing)
    proved require kept_own_listing

    own_contact = rules.only_own_contact(before, after, tx)
    kept_own_contact = tx.keeps_rule("only its owner can change an address", own_contact)
    proved require kept_own_contact

    checked = rules.office_checks_listings(before, after, tx)
    kept_checked = tx.keeps_rule("a flat is on the board only as the office checked it", checked)
    proved require kept_checked

    frozen = rules.agreed_listings_stay(before, after, tx)
    kept_frozen = tx.keeps_rule("a listing doesn't change while it's in an agreed swap", frozen)
    proved require kept_frozen

    settled = rules.agreed_addresses_stay(before, after, tx)
    kept_settled = tx.keeps_rule("an address doesn't change while it's in an agreed swap", settled)
    proved require kept_settled

    handed_over = rules.only_handovers_delete(before, after)
    kept_handed_over = tx.keeps_rule("a swap's listings go just at its handover", handed_over)
    proved require kept_handed_over

    in_order = rules.swaps_move_in_order(before, after, tx)
    kept_in_order = tx.keeps_rule("each step of a swap is taken by the right person", in_order)
    proved require kept_in_order

    dated = rules.proposals_keep_their_time(before, after, tx)
    kept_dated = tx.keeps_rule("a proposal keeps the time at which it was made", dated)
    proved require kept_dated

    in_peace = rules.nobody_is_pestered(before, after, tx)
    kept_in_peace = tx.keeps_rule("nobody asks one household a fourth time in 30 days", in_peace)
    proved require kept_in_peace

    declines_dated = rules.declines_are_dated(before, after, tx)
    kept_declines_dated = tx.keeps_rule("a decline is saved with its time", declines_dated)
    proved require kept_declines_dated

    in_time = rules.declines_are_taken_back_in_time(before, after, tx)
    kept_in_time = tx.keeps_rule("a decline is only taken back within 14 days", in_time)
    proved require kept_in_time

    recorded = rules.noes_are_recorded(before, after, tx)
    kept_recorded = tx.keeps_rule("a no is saved with its time, and who said it", recorded)
    proved require kept_recorded

    wanted = rules.nothing_comes_back_after_a_no(before, after)
    kept_wanted = tx.keeps_rule("a swap doesn't come back after a household's no", wanted)
    proved require kept_wanted

    official = rules.only_office_writes_on_swaps(before, after, tx)
    kept_official = tx.keeps_rule("only the office sets a moving day or gives a reason", official)
    proved require kept_official

    as_listed = rules.agreed_as_listed(before, after)
    kept_as_listed = tx.keeps_rule("households agree to the listings as they stand", as_listed)
    proved require kept_as_listed

    by_office = rules.only_office_ends_early(before, after, tx)
    kept_by_office =
      tx.keeps_rule("only the office ends a contribution, and not their own", by_office)
    proved require kept_by_office

    sooner = rules.ends_only_come_sooner(before, after, tx)
    kept_sooner = tx.keeps_rule("a last month only moves earlier, and not into the past", sooner)
    proved require kept_sooner

    impartial = rules.payers_leave_it_to_colleagues(before, after, tx)
    kept_impartial = tx.keeps_rule("nobody settles a move that shortens what they pay", impartial)
    proved require kept_impartial

    // No step at all ends the payments of whoever takes it. This is only proved, and never runs.
    proved require rules.keeps_payments_of(before, after, tx.user_id)
  }

  // These are proved too, and a release tests them on the rows that it starts with.
  fn invariants(before: State, after: State, edit checks: saved_state.Checks) {
    paired = rules.listings_have_addresses(before, after)
    kept_paired = checks.keeps_rule("an address is kept just as long as its listing", paired)
    proved require kept_paired

    fair = rules.contributions_are_fair(before, after)
    kept_fair = checks.keeps_rule("a contribution is the least that satisfies both", fair)
    proved require kept_fair

    short = rules.terms_are_short_enough(before, after)
    kept_short = checks.keeps_rule("a term is no longer than its payer would pay", short)
    proved require kept_short

    suited = rules.flats_suit(before, after)
    kept_suited = checks.keeps_rule("each flat suits the household that would move in", suited)
    proved require kept_suited

    once = rules.one_agreed_swap_per_flat(before, after)
    kept_once = checks.keeps_rule("a flat is in only one agreed swap", once)
    proved require kept_once
  }
}
