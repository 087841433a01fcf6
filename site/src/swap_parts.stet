// The pieces that a swap is drawn from.
import icons { Icon }
import locale
import ../../share/stages { Stage }
import ../../src/swaps { Event, Household, ShownSwap }
import ./bills { Bill }
import ./flats { FlatDescription, FlatFacts }
import ./sentences
import ./wording { euros }

// The viewer's own household and then the other, or for the office the downsizer first.
pub fn sides(swap: ShownSwap) -> (Household, Household) {
  if swap.grower.is_mine { (swap.grower, swap.downsizer) } else { (swap.downsizer, swap.grower) }
}

pub fn is_my_turn(swap: ShownSwap) -> Bool { swap.stage is :proposed and swap.viewpoint is :asked }

pub fn is_open(swap: ShownSwap) -> Bool { swap.stage is :proposed or swap.stage.holds_flats }

pub fn open_proposal(swaps: [ShownSwap], other_id: Str) -> ShownSwap? {
  swaps.first_where(swap => swap.stage is :proposed and sides(swap).1.id == other_id)
}

pub view StageBadge(swap: ShownSwap) {
  match swap.stage {
    :proposed if is_my_turn(swap) => <span class="badge warning">"Waiting for your answer"</span>
    :proposed => <span class="badge">"Waiting for their answer"</span>
    :agreed => <span class="badge primary">"Waiting for the office"</span>
    :approved | :completed => <span class="badge success">{swap.stage.title}</span>
    else => <span class="badge">{swap.stage.title}</span>
  }
}

pub view SwapHeader(title: Str, swap: ShownSwap) {
  <header>
    <h1>{title}</h1>
    <div class="row">
      <StageBadge swap={swap}/>
      if swap.stage is :approved | :completed {
        <button class="ghost" on.click={Window.print()}><Icon name={icons.printer}/>"Print"</button>
      }
    </div>
  </header>
}

pub view Summary(swap: ShownSwap) {
  <p class="typed">
    <b>{swap.stage.summary}</b>
    if swap.stage is :approved and swap.moving_day is some(day) {
      " The moving day is {locale.date(day, :long)}."
    }
    if swap.stage is :declined { " {swap.office_note}" }
    if swap.schedule?.has_ended_early() == true {
      " The contribution ends earlier than was agreed, as you can see under Payments."
    }
  </p>
}

const way_through: [Stage] = [:proposed, :agreed, :approved, :completed]

// Draws nothing for a swap that has stopped short.
pub view Progress(stage: Stage) {
  reached = way_through.find(stage) else return

  <ol class="progress" aria-label="Progress">
    for i, step in way_through key i {
      <li class.done={i <= reached} aria-current={if i == reached { "step" }}>
        {step.title}
      </li>
    }
  </ol>
}

pub view HouseholdCard(heading: Str, household: Household, stage: Stage, children: view()) {
  <div class="card stack household">
    <p class="eyebrow">{heading}</p>
    <h2>{flats.title(household.flat)}</h2>
    <FlatFacts flat={household.flat}/>
    <FlatDescription flat={household.flat}/>
    <dl class="figures">
      <div><dt>"Rent for a new occupant"</dt><dd>{euros(household.flat.new_rent)}</dd></div>
      if household.identity is some(identity) {
        <div><dt>"Household"</dt><dd>{identity.name}</dd></div>
        <div><dt>"Flat number"</dt><dd>"{identity.flat_number}"</dd></div>
      }
      if household.reach is some(reach) {
        <div><dt>"Address"</dt><dd>{wording.address(reach.contact)}</dd></div>
        <div><dt>"Email"</dt><dd><a href="mailto:{reach.email}">{reach.email}</a></dd></div>
        if not reach.contact.phone.is_blank() {
          <div><dt>"Phone"</dt><dd>{reach.contact.phone}</dd></div>
        }
      } else if stage is :proposed {
        <HiddenAddress/>
      }
    </dl>
    children()
  </div>
}

pub view HiddenAddress() {
  <div>
    <dt>"Address"</dt>
    <dd class="locked"><Icon name={icons.lock}/>"Shown once you both agree"</dd>
  </div>
}

// Taking back a decline is saved like any agreement. It's the only step that can follow a decline.
fn is_take_back(events: [Event], position: Int) -> Bool {
  position > 0 and events[position - 1].stage is :declined
}

pub view History(events: List<Event>) {
  <section class="history">
    <h2>"What has happened"</h2>
    <ol class="list">
      for i, event in events key i {
        <li>
          <div>
            if is_take_back(events, i) { "Decline taken back" } else { {event.stage.title} }
            if event.by is some(who) { " by {who}" }
          </div>
          <span class="muted">{locale.date_time(event.at)}</span>
        </li>
      }
    </ol>
  </section>
}

// A line in a list of the member's own swaps.
pub view SwapLine(swap: ShownSwap, bill: Bill) {
  theirs = sides(swap).1

  <li class="swap-line">
    <div>
      <a href="/swaps/{swap.id}">{flats.title(theirs.flat)}</a>
      <small>
        "{euros(bill.after())} {sentences.difference(bill)}"
        if swap.schedule?.has_ended_early() == true { " (ended early)" }
      </small>
    </div>
    <StageBadge swap={swap}/>
  </li>
}
