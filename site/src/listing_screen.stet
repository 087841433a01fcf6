// A member's own listing.
import calls
import widgets/dialog
import ../../src/listings { Details, OwnListing }
import ./flats { FlatDescription, FlatFacts }
import ./layout { Shell }
import ./sentences
import ./welcome { HowItWorks }
import ./wording { euros }

view ListingScreen() at "/listing" in Shell {
  live mine = await Server.listings.mine()

  <title>"My listing"</title>
  if @mine is some(listing) { <Listing listing={listing}/> } else { <Invitation/> }
}

// For someone who has no listing.
pub view Invitation() {
  <h1>"Start with your flat"</h1>
  <div class="card stack invitation">
    <HowItWorks/>
    <p><a class="button primary" href="/listing/edit">"List your flat"</a></p>
  </div>
}

view Listing(listing: OwnListing) {
  live home = listing.details.home

  <header>
    <h1>"My listing"</h1>
    if not listing.is_in_agreed_swap { <Buttons listing={listing}/> }
  </header>
  <StandingNotice listing={listing}/>
  <div class="pair">
    <div class="card stack">
      <p class="eyebrow">"What members see"</p>
      <h2>{flats.title(@home.flat)}</h2>
      <FlatFacts flat={@home.flat}/>
      <FlatDescription flat={@home.flat}/>
      <dl class="figures">
        <div><dt>"Rent for a new occupant"</dt><dd>{euros(@home.flat.new_rent)}</dd></div>
        if @home.side() is :downsizer {
          <div><dt>"Term of a contribution"</dt><dd>{wording.term(@home.wish.years)}</dd></div>
        }
      </dl>
    </div>
    <div class="card stack">
      <p class="eyebrow">"What they don't"</p>
      <PrivateFigures details={listing.details}/>
      <p class="muted">
        "Members aren't shown your saving or your budget. {sentences.figure_warning}"
      </p>
    </div>
  </div>
}

view Buttons(listing: OwnListing) {
  live decision = calls.deciding_on(listing.details)

  <div class="row">
    <a class="button" href="/listing/edit">"Change"</a>
    if listing.standing is :on_board {
      <button on.click={await Server.listings.set_paused(true)}>"Pause"</button>
    }
    <button
      class="ghost"
      on.click={
        if await dialog.confirm(
          "Delete your listing?",
          detail: "Your address is deleted with it, and any open proposals lapse.",
          accept: "Delete it",
          is_destructive: true,
        ) {
          await Server.listings.delete(@decision.seen)
        }
      }
    >
      "Delete"
    </button>
  </div>
}

// Says why a listing isn't on the board, if it isn't.
pub view StandingNotice(listing: OwnListing) {
  match listing.standing {
    _ if listing.is_in_agreed_swap => <div class="alert notice">
      <p><b>"Your flat is in an agreed swap,"</b>" so it's off the board and can't be changed."</p>
      <a class="button" href="/">"Go to your swap"</a>
    </div>
    :on_board => {}
    :unchecked => <div class="alert notice">
      <p>
        <b>"The office is checking your listing."</b>
        " You'll get an email when it's on the board, and can see your matches then."
      </p>
    </div>
    :sent_back => <div class="alert warning notice">
      <p class="typed"><b>"The office sent your listing back."</b>" {listing.office_note}"</p>
      <a class="button" href="/listing/edit">"Correct it"</a>
    </div>
    :paused => <div class="alert notice">
      <p><b>"Your listing is paused."</b>" Nobody can see it or propose a swap."</p>
      <button on.click={await Server.listings.set_paused(false)}>"Put back on the board"</button>
    </div>
  }
}

view PrivateFigures(details: Details) {
  live home = details.home
  live contact = details.contact

  <dl class="figures">
    <div><dt>"Your current rent"</dt><dd>{euros(@home.current_rent)}</dd></div>
    match @home.wish.aim {
      :downsize(saving) => <div><dt>"Saving you need"</dt><dd>{euros(saving)}</dd></div>
      :grow(budget) => {
        <div><dt>"Most you can spend"</dt><dd>{euros(budget)}</dd></div>
        <div><dt>"Longest you'd pay"</dt><dd>{wording.term(@home.wish.years)}</dd></div>
      }
    }
    <div><dt>"Looking for"</dt><dd>{wording.wish(@home.wish)}</dd></div>
    <div><dt>"Flat number"</dt><dd>"{@home.flat_number}"</dd></div>
    <div><dt>"Address"</dt><dd>{wording.address(@contact)}</dd></div>
    if not @contact.phone.is_blank() { <div><dt>"Phone"</dt><dd>{@contact.phone}</dd></div> }
  </dl>
}
