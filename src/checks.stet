// The office checks each listing against its register, so that only members get onto the board, and
// each with the flat that's really theirs. It also deletes the listings of those who have left.
import calls { Seen }
import server/backend { Staff, Tx }
import ../share/costs { Side }
import ../share/homes { Flat, Home }
import ../share/money { Euros }
import ../share/stages { Reason, Standing }
import ./access
import ./account
import ./lifecycle
import ./matching
import ./notices
import ./state { Listing, State }

// A listing as the office sees it, which is without its address, its saving or its budget.
pub data Entry {
  key id: Text,
  name: Text,
  email: Text,
  side: Side,
  flat_number: Int,
  flat: Flat,
  current_rent: Euros,
  standing: Standing,
}

pub data ListedEntry { entry: Entry, sent_at: Moment, is_own: Bool, is_in_agreed_swap: Bool }

fn entry_for(db: State, id: Str, listing: Listing) -> Entry {
  home = listing.home
  Entry {
    id,
    name: account.name_of(db, id),
    email: listing.email,
    side: home.side(),
    flat_number: home.flat_number,
    flat: home.flat,
    current_rent: home.current_rent,
    standing: listing.standing,
  }
}

// The one that has waited longest comes first.
export query list(staff: Staff, db: State) -> List<ListedEntry> {
  entries = access.all_listings(db, staff).map(((id, listing)) => ListedEntry {
    entry: entry_for(db, id, listing),
    sent_at: listing.sent_at,
    is_own: id == staff.id,
    is_in_agreed_swap: db.is_in_agreed_swap(id),
  })

  entries.sorted_by(listed => listed.sent_at)
}

fn seen_listing(db: State, tx: Tx, seen: Seen<Entry>) -> Listing {
  listing = access.listing_to_check(db, tx, seen.value.id)
  seen.check_unchanged(entry_for(db, seen.value.id, listing))
  listing
}

export mutation confirm(_: Staff, edit db: State, edit tx: Tx, seen: Seen<Entry>) {
  // What goes on the board is what the office was looking at.
  claim if succeeds {
    db.listings.row(seen.value.id) is some(checked)
      and checked.home.flat_number == seen.value.flat_number
      and checked.home.flat == seen.value.flat
      and checked.home.current_rent == seen.value.current_rent
  }

  listing = seen_listing(db, tx, seen)
  if listing.standing is not :unchecked {
    fail calls.invalid("That listing isn't waiting to be checked.")
  }

  number = listing.home.flat_number
  if db.listings.find(it => it.checked_flat, number) is some((other_id, _)) {
    fail calls.invalid("{account.name_of(db, other_id)} has already listed flat {number}.")
  }

  if db.is_flat_in_agreed_swap(number) or db.is_in_agreed_swap(seen.value.id) {
    fail calls.invalid("Flat {number} is in an agreed swap.")
  }

  db.listings.put(seen.value.id, Listing { ..listing, standing: :on_board })
  announce(db, edit tx, seen.value.id, listing.home)
}

fn announce(db: State, edit tx: Tx, owner_id: Str, home: Home) {
  notices.tell(edit tx, owner_id, :on_board)
  for (id, other) in db.homes_on_offer() {
    if matching.fit(other, home) is :matches(_) { notices.tell(edit tx, id, :new_match) }
  }
}

// This also takes a listing off the board.
export mutation send_back(
  _: Staff,
  edit db: State,
  edit tx: Tx,
  seen: Seen<Entry>,
  reason: Reason,
) {
  _ = seen_listing(db, tx, seen)
  if db.is_in_agreed_swap(seen.value.id) {
    fail calls.invalid("That listing is in an agreed swap, so decline the swap first.")
  }

  lifecycle.take_off_board(edit db, edit tx, seen.value.id, reason)
  notices.tell(edit tx, seen.value.id, :sent_back)
}

// For someone who has left. Disabling them ended every swap of theirs that wasn't yet approved.
export mutation delete(_: Staff, edit db: State, edit tx: Tx, seen: Seen<Entry>) {
  spec id = seen.value.id

  // Their address goes with it, and nothing else changes.
  claim if succeeds {
    db.listings.row(id) is none
      and db.contacts.row(id) is none
      and db.listings.differs_only_at((old db).listings, id)
      and db.contacts.differs_only_at((old db).contacts, id)
      and identical(db, State { ..old db, listings: db.listings, contacts: db.contacts })
  }

  owner_id = seen.value.id
  seen.check_unchanged(entry_for(db, owner_id, access.listing_to_delete(db, tx, owner_id)))
  if db.is_in_agreed_swap(owner_id) {
    fail calls.invalid("That listing is in an approved swap, so decline the swap first.")
  }

  lifecycle.delete_listing(edit db, owner_id)
}
