// The screens where a member lists their flat, and changes that listing.
import editing { Draft }
import router
import widgets/toasts
import ../../share/homes { District, Flat, Home }
import ../../share/months { Years }
import ../../src/carry_overs { CarryOver }
import ../../src/listings { Details }
import ./carry_over_notices { OwnCarryOvers }
import ./layout { Field, Shell }
import ./sentences
import ./wording { euros }

view ListingFormScreen() at "/listing/edit" in Shell {
  live mine = await Server.listings.mine()
  live carry_overs = await Server.carry_overs.mine()

  if @mine is some(listing) {
    <ListingEditor
      details={listing.details}
      is_checked={listing.standing.is_checked}
      carry_overs={@carry_overs}
    />
  } else {
    <NewListing carry_overs={@carry_overs}/>
  }
}

view NewListing(carry_overs: List<CarryOver>) {
  var draft = Draft<Details>.blank()

  <title>"List your flat"</title>
  <h1>"List your flat"</h1>
  <OwnCarryOvers carry_overs={carry_overs}/>
  <form
    edits={edit @draft}
    key={"new"}
    on.submit={
      await Server.listings.create(form)
      router.push("/listing")
    }
  >
    <ListingFields details={edit @draft}/>
    <footer><button class="primary">"Send to the office"</button></footer>
  </form>
}

view ListingEditor(details: Details, is_checked: Bool, carry_overs: List<CarryOver>) {
  var draft = Draft.of(details)

  <title>"Change your listing"</title>
  <hgroup>
    <h1>"Change your listing"</h1>
    <p>"A change to anything but your address or phone number ends your open proposals."</p>
  </hgroup>
  <OwnCarryOvers carry_overs={carry_overs}/>
  if is_checked { <NewCheckNotice/> }
  <form
    edits={edit @draft}
    key={"saved"}
    on.submit={
      await Server.listings.update(form)
      toasts.show("Your listing is saved.", kind: :success)
      router.push("/listing")
    }
  >
    <ListingFields details={edit @draft}/>
    <footer>
      <button class="primary">"Save"</button>
      <button type="button" on.click={router.push("/listing")}>"Cancel"</button>
    </footer>
  </form>
}

view NewCheckNotice() {
  <div class="alert notice">
    <p>
      <b>"Some changes take your listing off the board until the office has checked it again:"</b>
      " the district, rooms, size, floor, step-free access, balcony, either rent or the flat number."
      " Changing them back doesn't undo that."
      " Your description, what you need, your address and your phone number need no check."
    </p>
  </div>
}

view ListingFields(edit details: Draft<Details>) {
  <Part title="Your flat" note="Members see this on the board, without your name.">
    <FlatFields flat={edit @details.home.flat}/>
  </Part>
  <Part title="The rents" note="Use the warm rent, with service charges and heating.">
    <div class="fields">
      <MoneyField
        label="Your current rent"
        hint="Other members don't see this."
        value={edit @details.home.current_rent}
      />
      <MoneyField
        label="Rent for a new occupant"
        hint="The office can tell you."
        value={edit @details.home.flat.new_rent}
      />
    </div>
  </Part>
  <Part
    title="What you need"
    note="Other members aren't shown your saving or your budget. {sentences.figure_warning}"
  >
    <WishFields home={edit @details.home}/>
  </Part>
  <Part
    title="Where you live"
    note="Another household sees this only once you've both agreed. The office checks the flat number."
  >
    <div class="fields">
      <Field
        label="Street and house number"
        autocomplete="street-address"
        required
        value={edit @details.contact.street}
      />
      <Field
        label="Postcode"
        inputmode="numeric"
        autocomplete="postal-code"
        required
        value={edit @details.contact.postcode}
      />
      <Field
        label="Flat number on your lease"
        inputmode="numeric"
        required
        value={edit @details.home.flat_number}
      />
      <Field
        label="Phone (optional)"
        type="tel"
        autocomplete="tel"
        value={edit @details.contact.phone}
      />
    </div>
  </Part>
}

view Part(title: Str, note: Str, children: view()) {
  <section class="part">
    <hgroup><h2>{title}</h2><p>{note}</p></hgroup>
    <div class="stack">children()</div>
  </section>
}

view FlatFields(edit flat: Draft<Flat>) {
  <div class="fields">
    <div>
      <label>
        "District"
        <select required value={edit @flat.district}>
          <option value="">"Choose…"</option>
          for district in District.all {
            <option value={district.name}>{district.title}</option>
          }
        </select>
      </label>
    </div>
    <Field label="Rooms" type="number" step="0.5" required value={edit @flat.rooms}/>
    <Field label="Size in m²" type="number" required value={edit @flat.area}/>
    <Field label="Floor (0 is the ground floor)" type="number" required value={edit @flat.floor}/>
    <label>
      <input type="checkbox" checked={edit @flat.is_step_free}/>"It's step-free, or has a lift"
    </label>
    <label><input type="checkbox" checked={edit @flat.has_balcony}/>"It has a balcony"</label>
  </div>
  <label>
    "What's it like? (optional)"
    <textarea rows="3" value={edit @flat.description}></textarea>
    <small>"Leave out your street and your name."</small>
  </label>
}

view WishFields(edit home: Draft<Home>) {
  <fieldset class="fields aims" aria-label="What you're looking for">
    <label>
      <input type="radio" name="aim" value="downsize" required checked={edit @home.wish.aim}/>
      "Less space"
    </label>
    <label>
      <input type="radio" name="aim" value="grow" required checked={edit @home.wish.aim}/>
      "More space"
    </label>
  </fieldset>
  <div class="fields">
    <Field
      label="Fewest rooms you'd take"
      type="number"
      step="0.5"
      required
      value={edit @home.wish.min_rooms}
    />
    if @home.wish.aim.downsize.is_on() {
      <MoneyField
        label="Saving you need"
        hint={saving_hint(@home)}
        value={edit @home.wish.aim.downsize}
      />
      <YearsField
        label="How long you need the saving"
        hint="A contribution to you stops after that. A household that matches sees this."
        years={edit @home.wish.years}
      />
    } else if @home.wish.aim.grow.is_on() {
      <MoneyField
        label="Most you can spend"
        hint="That's rent and contribution together."
        value={edit @home.wish.aim.grow}
      />
      <YearsField
        label="Longest you'd pay"
        hint="That's for a contribution. This is as private as your budget."
        years={edit @home.wish.years}
      />
    }
  </div>
  <label>
    <input type="checkbox" checked={edit @home.wish.needs_step_free}/>"I need a step-free flat"
  </label>
}

fn saving_hint(home: Draft<Home>) -> Text {
  match (home.current_rent.value(), home.wish.aim.downsize.value()) {
    (some(rent), some(saving)) if saving <= rent =>
      "You'd pay at most {euros(rent - saving)} a month, while any contribution runs."
    else => "Enter 0 if you just don't want to pay more."
  }
}

view YearsField(label: Str, hint: Str, edit years: Draft<Years?>) {
  <div>
    <label>
      {label}
      <select aria-label={label} value={edit @years}>
        <option value="">"No end"</option>
        for count in 1..=months.max_years {
          <option value="{count}">{wording.years(count)}</option>
        }
      </select>
      <small>{hint}</small>
    </label>
  </div>
}

view MoneyField(label: Str, hint: Str, ...input) {
  <div>
    <label>
      {label}
      <span class="input">
        <input type="number" step="0.01" aria-label={label} required .../>
        <span class="muted">"€ a month"</span>
      </span>
      <small>{hint}</small>
    </label>
  </div>
}
