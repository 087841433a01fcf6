// What a visitor sees: the idea, an example to play with, and the form to sign in.
import ../../share/contribution { Downsizer, Grower }
import ../../share/costs { Costs }
import ../../share/money { Saving }
import ./bills
import ./cost_bars { CostBars }
import ./layout { Brand }
import ./sign_in { SignInForm }
import ./wording { euros }

pub view Welcome() {
  <main class="flow welcome">
    <Brand/>
    <div class="opening">
      <div class="stack">
        <h1>"Move to a smaller flat, and pay less for it."</h1>
        <p class="lead">
          "An old lease on four rooms can cost less than a new one on two, so nobody moves. Here, the household that gains the space makes up the difference, for a term that you both agree to."
        </p>
        <HowItWorks/>
      </div>
      <SignInForm/>
    </div>
    <Example/>
  </main>
}

pub view HowItWorks() {
  <ol class="how">
    <li>
      <b>"List your flat."</b>
      " Say what you need to save, or the most you can spend, and for how long."
    </li>
    <li><b>"See your matches,"</b>" each with the smallest contribution that works."</li>
    <li><b>"Agree to the figure."</b>" Addresses appear only when you both have."</li>
    <li><b>"The office approves"</b>" the exchange, and sets the moving day."</li>
  </ol>
}

const family = Grower { budget: 1_250, next_rent: 980 }

view Example() {
  var saving: Saving = 50
  live helga = Downsizer { current_rent: 610, saving: @saving, next_rent: 720 }

  <section class="card stack example" aria-label="An example">
    <h2>"An example"</h2>
    <label>
      <span>"Helga wants to pay " <b>{euros(@saving)}</b> " a month less than today"</span>
      <input
        type="range"
        aria-label="Helga's saving"
        min="0"
        max="250"
        step="10"
        value={edit @saving}
      />
    </label>
    if contribution.suggest(@helga, family) is some(amount) {
      <div class="columns">
        <div class="stack">
          <h3>"Helga moves from 4 rooms to 2"</h3>
          <CostBars
            bill={bills.of_swap_alone(Costs {
              side: :downsizer,
              current_rent: @helga.current_rent,
              next_rent: @helga.next_rent,
              contribution: amount,
              years: none,
            })}
          />
        </div>
        <div class="stack">
          <h3>"A family moves from 2 rooms to 4"</h3>
          <CostBars
            bill={bills.of_swap_alone(Costs {
              side: :grower,
              current_rent: 655,
              next_rent: family.next_rent,
              contribution: amount,
              years: none,
            })}
          />
        </div>
      </div>
      <p role="status">
        "The family contributes {euros(amount)} a month, and stays within its budget of {euros(family.budget)}."
        " Helga has her saving for as long as the contribution runs."
      </p>
    } else {
      <p role="status" class="alert warning">
        "That would take {euros(contribution.needed(@helga))} a month, and break the family's budget of {euros(family.budget)}. So this swap isn't suggested."
      </p>
    }
  </section>
}
