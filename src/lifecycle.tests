// Four households and the office act in a generated order, beside a plain model of who has said
// yes.
import server/scenarios { TestClient }
import ../share/homes { Home }
import ./board
import ./exchanges
import ./helpers/accounts { signed_in }
import ./helpers/dates { date }
import ./helpers/households { emre_home, helga_home, lena_home, otto_home }
import ./helpers/member_steps { on_board }
import ./helpers/office_steps { last_decline, position }
import ./listings
import ./main { play }
import ./proposals
import ./swaps { ShownSwap, Viewpoint }

type Name = helga | otto | emre | lena

table home_of(name: Name) -> Home {
  :helga => helga_home
  :otto  => otto_home
  :emre  => emre_home
  :lena  => lena_home
}

// These are the three pairs that match, with each household in turn as the one that acts.
const pairs: [(Name, Name)] = [
  (:helga, :emre), (:emre, :helga), (:helga, :lena), (:lena, :helga), (:otto, :lena),
  (:lena, :otto),
]

type Deed = propose | accept | say_no | call_off | pause_and_resume | approve | decline | take_back
type PairNumber = Int where 0 <= it < 6
type HelgaOrEmre = PairNumber where it < 2

// Each pair in `yeses` is a household and the one that it has said yes to. `declines` has a pair
// each way round for each swap that's declined, until either says no to the other.
type Model { yeses: Set<(Name, Name)> = Set(), declines: List<(Name, Name)> = [] }

fn Model.have_agreed(self, a: Name, b: Name) -> Bool { @yeses.has((a, b)) and @yeses.has((b, a)) }

// No run takes 14 days, or leaves a listing changed.
fn Model.may_take_back(self, a: Name, b: Name) -> Bool {
  @declines.has((a, b)) and not Name.all.any(it => @have_agreed(a, it) or @have_agreed(b, it))
}

fn Model.record(edit self, deed: Deed, me: Name, other: Name) {
  match deed {
    :take_back => for (a, b) in [(me, other), (other, me)] {
      _ = @declines.remove(@declines.find((a, b)) else panic("it wasn't declined"))
      @record(:accept, a, b)
    }
    :propose | :accept => {
      _ = @yeses.add((me, other))
      if not @have_agreed(me, other) { return }
      @forget(me)
      @forget(other)
      _ = (@yeses.add((me, other)), @yeses.add((other, me)))
    }
    :say_no | :call_off | :decline => {
      _ = (@yeses.swap_remove((me, other)), @yeses.swap_remove((other, me)))
      if deed is :decline {
        @declines.extend([(me, other), (other, me)])
      } else {
        @declines.retain(pair => pair != (me, other) and pair != (other, me))
      }
    }
    :pause_and_resume => @forget(me)
    :approve => {}
  }
}

fn Model.forget(edit self, name: Name) {
  for other in Name.all {
    _ = (@yeses.swap_remove((name, other)), @yeses.swap_remove((other, name)))
  }
}

// That's the newest, unless there's a decline to take back, or an older swap has come back.
fn current(swaps: [ShownSwap], deed: Deed) -> ShownSwap? {
  swaps.first_where(it => if deed is :take_back {
    it.stage is :declined
  } else {
    it.stage.holds_flats
  }) else swaps.first()
}

// Returns whether the server allowed it.
fn attempt(deed: Deed, member: TestClient, office: TestClient, other: Name) -> Bool {
  flat = home_of(other).flat
  with_them = member.send(Server.swaps.mine())
    .filter(it => flat == it.downsizer.flat or flat == it.grower.flat)
  id = current(with_them, deed)?.id else ""
  offers = member.send(Server.board.list()) else []
  {
    match deed {
      :propose => {
        offer = offers.first_where(it => it.flat == flat) else return false
        _ = member.send(Server.proposals.propose(calls.Seen.of(offer)))
      }
      :accept => member.send(Server.proposals.accept(id))
      :say_no => member.send(Server.proposals.say_no(id))
      :call_off => member.send(Server.proposals.call_off(id))
      :pause_and_resume => for is_paused in [true, false] {
        member.send(Server.listings.set_paused(is_paused))
      }
      :approve => office.send(Server.exchanges.approve(position(member, id), date("2027-03-20")))
      :decline => office.send(Server.exchanges.decline(position(member, id), "No."))
      :take_back => office.send(Server.exchanges.take_back(last_decline(member, id)))
    }
  } catch refusal {
    expect refusal.kind is :invalid | :forbidden | :not_found
    return false
  }

  true
}

// Every other deed is a proposal, or few runs would get as far as an agreement.
test "in any order, just the right proposals stay open, and just the right addresses are seen" (
  steps: [(PairNumber, Deed, PairNumber); 6],
) with scenarios {
  set_time_limit(2m)
  compare_with_model(steps.flat_map(((first, deed, second)) => [
    (Deed.propose, first),
    (deed, second),
  ]))
}

// Few runs of the test above get as far as a decline, so here each pair begins with one.
test "in any order, a decline is taken back just if both flats are free and nobody has said no" (
  steps: [(Deed, PairNumber, PairNumber); 5],
) with scenarios {
  set_time_limit(2m)
  var deeds = List<(Deed, PairNumber)>()
  for pair in [PairNumber(0), 2, 4] {
    deeds.extend([(:propose, pair), (:accept, pair + 1), (:decline, pair)])
  }

  for (deed, first, second) in steps { deeds.extend([(deed, first), (:take_back, second)]) }
  compare_with_model(deeds)
}

// Here one pair proposes again before each taking back, so that many runs have a no.
test "however two households try again after a decline, it's taken back just when the model says" (
  steps: [(HelgaOrEmre, Bool, Deed, HelgaOrEmre); 3],
) with scenarios {
  set_time_limit(2m)
  var deeds: List<(Deed, PairNumber)> = [(:propose, 0), (:accept, 1), (:decline, 0)]
  for (proposer, is_agreed, deed, doer) in steps {
    deeds.push((:propose, proposer))
    if is_agreed { deeds.extend([(:accept, 0), (:accept, 1)]) }
    deeds.extend([(deed, doer), (:take_back, 0)])
  }

  compare_with_model(deeds)
}

fn compare_with_model(deeds: [(Deed, PairNumber)]) {
  play(() => {
    (members, office) =
      (Name.all.map(name => on_board(name.name, home_of(name))), signed_in("admin"))
    var model = Model {}
    for (deed, pair) in deeds {
      (me, other) = pairs[pair]
      was_allowed = attempt(deed, members[Int(me)], office, other)
      if deed is :take_back { expect was_allowed == model.may_take_back(me, other) }
      if was_allowed { model.record(deed, me, other) }
      for viewer in Name.all {
        check_addresses(model, viewer, members[Int(viewer)])
        check_proposals(model, viewer, members[Int(viewer)])
      }
    }
  })
}

fn check_addresses(model: Model, viewer: Name, member: TestClient) {
  reply = member.post_call(Server.swaps.mine())
  seen = Name.all.filter(other => other != viewer and reply.contains("{other.name}straße"))
  expect seen == Name.all.filter(other => model.have_agreed(viewer, other))
  expect seen.size <= 1
}

// The rules let anyone's change end any proposal, so this is what says which ones have to stay.
fn check_proposals(model: Model, viewer: Name, member: TestClient) {
  open = member.send(Server.swaps.mine()).filter(it => it.stage is :proposed)
  for other in Name.all.filter(it => it != viewer) {
    flat = home_of(other).flat
    shown = open.filter(it => flat == it.downsizer.flat or flat == it.grower.flat)
    expected: List<Viewpoint> = match (
      model.yeses.has((viewer, other)),
      model.yeses.has((other, viewer)),
    ) {
      (true, false) => [:proposer]
      (false, true) => [:asked]
      else => []
    }

    expect shown.map(it => it.viewpoint) == expected
  }
}
