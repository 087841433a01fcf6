// What the server saves, and the rules that it follows. Rows are held in memory, and each change is
// synced to a log on disk before the reply is sent.
import server/members
import server/private_rows { Private }
import server/saved_state
import server/store
import ../share/contacts { Phone, Postcode, Street }
import ../share/homes { Home }
import ../share/stages { Standing }
import ./roles { Role }
import ./rules
import ./secrets
import ./swap_rows { EarlyEnd, Swap, SwapIndexes }

// A form shows the message that follows each `where`.
pub type UserName = Text
  where not it.is_blank() and it.char_count() <= 100, "Enter a name of up to 100 characters."

pub data Listing {
  email: Text,
  home: Home,
  standing: Standing = :unchecked,
  sent_at: Moment,         // when it last went to the office
  office_note: Text = "",  // why it was last sent back
}

// An unchecked listing may name any flat, or a refusal would tell a stranger which ones are listed.
pub data ListingIndexes { checked_flat: store.Index<Int> }

pub ListingIndexes is store.Indexes<Text, Listing> {
  fn add_keys(edit self, _owner_id: Text, listing: Listing) {
    if listing.standing.is_checked { @checked_flat.add_unique(listing.home.flat_number) }
  }
}

pub data SavedContact { street: Street, postcode: Postcode, phone: Phone }

pub type State {
  // These three are by member id.
  pub names: store.Table<Text, UserName> = store.Table(),
  pub listings: store.Table<Text, Listing, store.InMemory, ListingIndexes> = store.Table(),
  pub contacts: store.Table<Text, Private<SavedContact>> = store.Table(),

  pub swaps: store.Table<Text, Swap, store.InMemory, SwapIndexes> = store.Table(),  // by id
  pub early_ends: store.Table<Text, EarlyEnd> = store.Table(),  // by the swap's id
}

pub State is store.Tables

// A swap counts as agreed until it's over, so also once it's approved. Two accounts can list one
// flat, so this isn't the same as its owner's being in one.
pub fn State.is_flat_in_agreed_swap(self, flat_number: Int) -> Bool {
  claim result == secrets.is_flat_in_agreed_swap(self, flat_number)

  @swaps.count_by(it => it.held_flat, flat_number) > 0
}

pub fn State.is_in_agreed_swap(self, member_id: Str) -> Bool {
  claim result == secrets.is_in_agreed_swap(self, member_id)

  @swaps.count_by(it => it.held_member, member_id) > 0
}

// A member's home, if others may propose a swap with it.
pub fn State.home_on_offer(self, owner_id: Str) -> Home? {
  listing = try @listings.get(owner_id)
  is_free = not @is_flat_in_agreed_swap(listing.home.flat_number)
  if listing.standing is :on_board and is_free { listing.home } else { none }
}

pub fn State.homes_on_offer(self) -> List<(Text, Home)> {
  claim every id: Text {
    (secrets.on_offer(self, id) is not none) == result.any(row => row.0 == id)
  }

  @listings.all().keys().filter_map(id => @home_on_offer(id).map(home => (id, home)))
}

// The swap that a member completed last. They complete theirs in the order of the ids, since an
// agreement makes their other proposals lapse, and no decline is taken back after a later move.
pub fn State.last_move(self, member_id: Str) -> (Text, Swap)? {
  claim if result is some((id, swap)) {
    identical(@swaps.row(id), some(swap)) and secrets.is_move_of(self, member_id, id)
  }

  claim every id: Text {
    if secrets.is_move_of(self, member_id, id) { result is some((last_id, _)) and id <= last_id }
  }

  @swaps.all_with_key(it => it.moved_member, member_id).reversed().limit(1).to_list().first()
}

// The id of the first swap that a member completed after this one.
pub fn State.move_after(self, member_id: Text, swap_id: Text) -> Text? {
  claim if result is some(id) { secrets.is_move_of(self, member_id, id) and id > swap_id }
  claim every id: Text {
    if secrets.is_move_of(self, member_id, id) and id > swap_id {
      result is some(next_id) and next_id <= id
    }
  }

  later = @swaps.all_with_key(it => it.moved_member, member_id).after(swap_id)
  prove every id: Text {
    (later.rows_left().get(id) is not none)
      == (id > swap_id and secrets.is_move_of(self, member_id, id))
  }

  later.limit(1).keys().first()
}

// Whether either household of a declined swap has said no to the other since the decline.
pub fn State.someone_said_no_since(self, id: Text, declined: Swap) -> Bool {
  claim result == secrets.someone_said_no_since(self, id, declined)

  pair = (declined.terms.downsizer.member_id, declined.terms.grower.member_id)
  is_first_decline = declined.history.count(step => step.stage is :declined) == 1

  // The clock can be set back, so the ids count too. A swap with a greater id was proposed later,
  // and these two couldn't propose again until this one was first declined. So a no to that swap
  // came after the first decline, whatever its time. After a second, only the clock can tell.
  @swaps.all_with_key(it => it.pair, pair).to_list().any(((other_id, other)) => {
    other.stage is :turned_down | :withdrawn | :called_off
      and other.history.last() is some(no)
      and declined.terms.involves(no.by_id)
      and ((declined.history.last() is some(decline) and no.at >= decline.at)
        or (is_first_decline and other_id > id))
  })
}

pub const database = saved_state.Database<State>.new()

// Users sign in with an email address that they've shown is theirs. Their session is in a cookie.
pub const store_options: saved_state.Options = saved_state.Options {
  members: members.Options {
    token_transport: :cookie,
    names: :confirmed_emails,
    // So that an admin who leaves can be removed by another. Any admin can then demote or disable
    // the rest.
    top_role: Role.admin.rank(),
  },
}

pub State is saved_state.Stored {
  keeps_members = true
  keeps_jobs = true
  staff_role = Role.staff.rank()  // The lowest rank for an export that takes `Staff`.

  // This runs after every change, whichever mutation, job or sign-up made it. If a rule is broken,
  // nothing is saved.
  fn rules(before: State, after: State, edit tx: saved_state.Tx) {
    // A new table won't compile until it's listed here, which is a reminder to give it a rule.
    State { names: _, listings: _, contacts: _, swaps: _, early_ends: _ } = after

    tx.guard_rule("only staff can set someone else's name", rules.only_own_name(before, after, tx))
    keep_listing_rules(before, after, edit tx)
    keep_agreement_rules(before, after, edit tx)
    keep_office_rules(before, after, edit tx)
    keep_payment_rules(before, after, edit tx)

    // Rule 15: no step at all ends the payments of whoever takes it. This is proved, and never
    // runs. A line of this kind here also passes those of the four helpers on to each change.
    proved require rules.keeps_payments_of(before, after, tx.user_id)
  }

  // These are rules about the rows themselves, so a release also tests the rows that it starts
  // with.
  fn invariants(before: State, after: State, edit checks: saved_state.Checks) {
    // Rule 4
    listings_have_addresses = checks.keeps_rule(
      "an address is kept just as long as its listing",
      rules.listings_have_addresses(before, after),
    )
    proved require listings_have_addresses

    // Rules 1 and 2
    contributions_are_fair = checks.keeps_rule(
      "a contribution is the least that satisfies both",
      rules.contributions_are_fair(before, after),
    )
    proved require contributions_are_fair

    // Rule 2
    terms_are_short_enough = checks.keeps_rule(
      "a term is no longer than its payer would pay",
      rules.terms_are_short_enough(before, after),
    )
    proved require terms_are_short_enough

    // Rule 3
    flats_suit = checks.keeps_rule(
      "each flat suits the household that would move in",
      rules.flats_suit(before, after),
    )
    proved require flats_suit

    // Rule 10
    one_agreed_swap_per_flat = checks.keeps_rule(
      "a flat is in only one agreed swap",
      rules.one_agreed_swap_per_flat(before, after),
    )
    proved require one_agreed_swap_per_flat
  }
}

// ## The rules of every change
// The numbers are those in NOTES.md, and rules.stet has the tests. `keeps_rule` makes a test as the
// server runs, and `proved require` shows that no change ever fails it.

fn keep_listing_rules(before: State, after: State, edit tx: saved_state.Tx) {
  // Rule 4
  only_own_listing = tx.keeps_rule(
    "only its owner can change what a listing says",
    rules.only_own_listing(before, after, tx),
  )
  proved require only_own_listing

  // Rule 4
  only_own_contact =
    tx.keeps_rule("only its owner can change an address", rules.only_own_contact(before, after, tx))
  proved require only_own_contact

  // Rule 5, and 15 for their own listing
  office_checks_listings = tx.keeps_rule(
    "a flat is on the board only as the office checked it",
    rules.office_checks_listings(before, after, tx),
  )
  proved require office_checks_listings

  // Rule 6
  agreed_listings_stay = tx.keeps_rule(
    "a listing doesn't change while it's in an agreed swap",
    rules.agreed_listings_stay(before, after, tx),
  )
  proved require agreed_listings_stay

  // Rule 6
  agreed_addresses_stay = tx.keeps_rule(
    "an address doesn't change while it's in an agreed swap",
    rules.agreed_addresses_stay(before, after, tx),
  )
  proved require agreed_addresses_stay

  // Rule 6
  only_handovers_delete = tx.keeps_rule(
    "a swap's listings go just at its handover",
    rules.only_handovers_delete(before, after),
  )
  proved require only_handovers_delete
}

fn keep_agreement_rules(before: State, after: State, edit tx: saved_state.Tx) {
  // Rules 7, 8, 12 and 13, and 15 for their own swap
  swaps_move_in_order = tx.keeps_rule(
    "each step of a swap is taken by the right person",
    rules.swaps_move_in_order(before, after, tx),
  )
  proved require swaps_move_in_order

  // Rule 7
  agreed_as_listed = tx.keeps_rule(
    "households agree to the listings as they stand",
    rules.agreed_as_listed(before, after),
  )
  proved require agreed_as_listed

  // Rule 11 goes by this time.
  proposals_keep_their_time = tx.keeps_rule(
    "a proposal keeps the time at which it was made",
    rules.proposals_keep_their_time(before, after, tx),
  )
  proved require proposals_keep_their_time

  // Rule 11
  nobody_is_pestered = tx.keeps_rule(
    "nobody asks one household a fourth time in 30 days",
    rules.nobody_is_pestered(before, after, tx),
  )
  proved require nobody_is_pestered
}

fn keep_office_rules(before: State, after: State, edit tx: saved_state.Tx) {
  // Rule 12
  only_office_writes_on_swaps = tx.keeps_rule(
    "only the office sets a moving day or gives a reason",
    rules.only_office_writes_on_swaps(before, after, tx),
  )
  proved require only_office_writes_on_swaps

  // Rule 13 goes by this time.
  declines_are_dated =
    tx.keeps_rule("a decline is saved with its time", rules.declines_are_dated(before, after, tx))
  proved require declines_are_dated

  // Rule 13
  declines_are_taken_back_in_time = tx.keeps_rule(
    "a decline is only taken back within 14 days",
    rules.declines_are_taken_back_in_time(before, after, tx),
  )
  proved require declines_are_taken_back_in_time

  // Rule 14 goes by this step.
  noes_are_recorded = tx.keeps_rule(
    "a no is saved with its time, and who said it",
    rules.noes_are_recorded(before, after, tx),
  )
  proved require noes_are_recorded

  // Rule 14
  nothing_comes_back_after_a_no = tx.keeps_rule(
    "a swap doesn't come back after a household's no",
    rules.nothing_comes_back_after_a_no(before, after),
  )
  proved require nothing_comes_back_after_a_no
}

fn keep_payment_rules(before: State, after: State, edit tx: saved_state.Tx) {
  // Rule 17, and 15 for their own contribution
  only_office_ends_early = tx.keeps_rule(
    "only the office ends a contribution, and not their own",
    rules.only_office_ends_early(before, after, tx),
  )
  proved require only_office_ends_early

  // Rule 17
  ends_only_come_sooner = tx.keeps_rule(
    "a last month only moves earlier, and not into the past",
    rules.ends_only_come_sooner(before, after, tx),
  )
  proved require ends_only_come_sooner

  // Rule 15, for their receiver's next move
  payers_leave_it_to_colleagues = tx.keeps_rule(
    "nobody settles a move that shortens what they pay",
    rules.payers_leave_it_to_colleagues(before, after, tx),
  )
  proved require payers_leave_it_to_colleagues
}
