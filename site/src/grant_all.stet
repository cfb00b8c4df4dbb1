// The list's Grant all, which asks first, and afterward says who wasn't granted and why.
import calls { Seen }
import fields
import extra/data_table
import widgets/dialog
import ../../share/queue { Plan, Turn }
import ../../src/awards
import ../../src/caseload
import ./typed_text { isolated }
import ./words { dollars }

type Answer = none_to_grant(Plan) | granted(Plan)

// This is drawn even when it isn't offered, so that its answer outlasts the last grant.
pub view GrantAll(season_id: Int, is_offered: Bool) {
  var answer: Answer? = none

  fn ask_and_grant(chosen_id: Int) {
    plan = await Server.caseload.grant_plan(chosen_id)
    if plan.grants().is_empty() {
      @answer = :none_to_grant(plan)
      return
    }

    question = "Grant {household_count(plan.grants().size)}?"
    detail = "That takes {dollars(plan.total())} from the fund. {household_count(plan.not_granted().size)} would be left to grant."
    if await dialog.confirm(question, detail: detail, accept: "Grant them") {
      // allow(unchecked-edit): the plan was fetched for this question, and no refresh changes it.
      @answer = :granted(await Server.awards.grant_all(Seen.of(plan.batch(chosen_id))))
    }
  }

  if is_offered {
    <button class="primary" on.click={await ask_and_grant(season_id)}>"Grant all"</button>
  }
  if @answer is some(shown) {
    <dialog.AlertDialog class="grant-answer" aria-label="Grant all" on.close={@answer = none}>
      match shown {
        :none_to_grant(plan) => {
          <h2>"No household can be granted"</h2>
          if plan.not_granted().is_empty() { <p>"Nobody is under To grant any more."</p> }
          if not plan.covered.is_empty() { <p>{own_household}</p> }
          if shortfall(plan) is some(text) { <p>{text}</p> }
        }
        :granted(plan) => {
          // Otherwise a long list would open scrolled to its first button.
          <h2 tabindex="-1" autofocus>
            "Granted {household_count(plan.grants().size)}, for {dollars(plan.total())}"
          </h2>
          if shortfall(plan) is some(text) { <p>{text}</p> }
          if plan.not_granted().is_empty() {
            <p>"Nobody was left out."</p>
          } else {
            <NotGranted plan={plan}/>
          }
        }
      }
      <footer><button on.click={@answer = none}>"Close"</button></footer>
    </dialog.AlertDialog>
  }
}

const own_household = "Another caseworker has to grant your own household."

fn household_count(count: Int) -> Text { count.with_noun("household", "households") }

// Returns none if the fund reaches everyone.
fn shortfall(plan: Plan) -> Text? {
  first = try plan.uncovered.first()
  own = plan.covered.first_where(it => it.is_own)
  after = own.map(it => " after {dollars(it.rise)} for your own household") else ""
  "The fund stopped at {isolated(first.name)}, who needs {dollars(first.rise)}. Only {dollars(plan.left)} is left{after}."
}

data Omission { id: Text, name: Text, why: Text }
Omission is fields.Fields

fn omission(turn: Turn, why: Str) -> Omission { Omission { id: turn.id, name: turn.name, why } }

fn omissions(plan: Plan) -> List<Omission> {
  own = plan.covered.filter(it => it.is_own).map(it => omission(it, own_household))
  stop = plan.uncovered.first() else return own
  why: Text = "Comes after {isolated(stop.name)}."
  later = plan.uncovered[1..].map(it => omission(it, why))
  own + [omission(stop, "Needs more than is left.")] + later
}

view NotGranted(plan: Plan) {
  live table = data_table.table(omissions(plan), it => it.id, [
    data_table.column("name", "Not granted", sortable: false, cell_class: "wrap"),
    data_table.column("why", "Why", sortable: false, cell_class: "wrap"),
  ])

  <data_table.Table table={@table} label="Not granted" cards={false}/>
  if @table.page_count > 1 { <data_table.Footer table={@table}/> }
}
