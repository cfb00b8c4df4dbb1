// Each of a household's awards with its payments, and what a caseworker can do to them.
import calls
import fields
import locale
import extra/data_table
import widgets/toasts
import ../../share/award { Award, Recorded }
import ../../src/awards { AwardShown }
import ./form_dialog { FormButtons, FormDialog }
import ./layout { Field, MoneyField }
import ./words { dollars, season_name }

pub view AwardCards(household_id: Text, all: List<Award>, may_change: Bool = false) {
  for award in all.sorted_by(it => it.season.first).reversed() key award.season.id {
    <article class="award card stack">
      <div class="row">
        <h2>"Award for {season_name(award.season)}"</h2>
        if may_change {
          <AwardButtons household_id={household_id} award={award}/>
        }
      </div>
      <dl class="terms">
        <div><dt>"Awarded"</dt><dd class="ember">{dollars(award.amount)}</dd></div>
        <div><dt>"Paid"</dt><dd>{dollars(award.paid())}</dd></div>
        <div><dt>"Left"</dt><dd>{dollars(award.left())}</dd></div>
      </dl>
      if award.lowered_for is some(reason) {
        <p class="lowering"><span class="badge warning">"Lowered"</span>" {reason}"</p>
      }
      if award.payments.is_empty() {
        <p class="muted">"No payment has been recorded yet."</p>
      } else {
        <Payments household_id={household_id} award={award} may_change={may_change}/>
      }
    </article>
  }
}

data PaymentRow { position: Size, listed: Recorded }
PaymentRow is fields.Fields

view Payments(household_id: Text, award: Award, may_change: Bool) {
  live rows = List.filled_by(award.payments.size, position => PaymentRow {
    position,
    listed: award.payments[position],
  })

  live table = data_table.table(@rows, row => "{row.position}", columns(may_change))
  var voiding: Size? = none

  <data_table.Table table={@table} label="Payments for {season_name(award.season)}">
    view cell(row, field) {
      (payment, voided_for) = (row.listed.payment, row.listed.voided_for)
      match field {
        "listed.at" => "{locale.moment_date(row.listed.at)}"
        "listed.payment.amount" => if voided_for is none {
          <strong>{dollars(payment.amount)}</strong>
        } else {
          <del>{dollars(payment.amount)}</del>
        }
        "listed.payment.payee" => "{payment.payee}"
        "listed.payment.reference" => "{payment.reference}"
        "status" => if voided_for is some(reason) {
          <span class="badge danger">"Voided"</span>" {reason}"
        } else {
          <span class="badge success">"Paid"</span>
        }
        else => if voided_for is none {
          <button
            class="ghost small"
            aria-label="Void payment {row.position + 1}, of {dollars(payment.amount)}"
            on.click={@voiding = row.position}
          >
            "Void"
          </button>
        }
      }
    }
  </data_table.Table>
  if @table.page_count > 1 { <data_table.Footer table={@table}/> }
  for row in @rows if row.position == @voiding key row.position {
    title = "Void the payment of {dollars(row.listed.payment.amount)}"
    <FormDialog label={title} on.close={@voiding = none}>
      <h2>{title}</h2>
      <form
        on.submit={
          await Server.awards.void(household_id, award.season.id, row.position, form)
          toasts.show("The payment is voided.")
          if @voiding == row.position { @voiding = none }
        }
      >
        <p>"It stays listed, but no longer counts. This can't be undone."</p>
        <Reason/>
        <FormButtons accept="Void it" on.cancel={@voiding = none}/>
      </form>
    </FormDialog>
  }
}

fn columns(may_change: Bool) -> List<data_table.Column> {
  var all: List<data_table.Column> = [
    data_table.column("listed.at", "Recorded"),
    data_table.column("listed.payment.amount", "Amount"),
    data_table.column("listed.payment.payee", "Paid to", cell_class: "wrap"),
    data_table.column("listed.payment.reference", "Reference", cell_class: "wrap"),
    data_table.column("status", "Status", cell_class: "wrap", has_data: false),
  ]
  if may_change { all.push(data_table.actions_column("Changes", width: 90)) }
  all
}

type Form = paying | lowering

view AwardButtons(household_id: Text, award: Award) {
  live decision = calls.deciding_on(AwardShown {
    household_id,
    season_id: award.season.id,
    amount: award.amount,
    revision: award.revision,
  })

  var open: Form? = none

  if award.left() > 0 {
    <div class="row end">
      <button class="ghost" on.click={@open = :lowering}>"Lower the award"</button>
      <button on.click={@open = :paying}>"Record a payment"</button>
    </div>
  }
  if @open == :paying {
    title = "Payment for {season_name(award.season)}"
    <FormDialog label={title} on.close={@open = none}>
      <h2>{title}</h2>
      <form
        on.submit={
          await Server.awards.pay(household_id, award.season.id, form)
          toasts.show("The payment is recorded.", kind: :success)
          if @open == :paying { @open = none }
        }
      >
        <p>"This award has {dollars(award.left())} left."</p>
        <MoneyField label="Amount paid" name="amount" required autofocus/>
        <Field label="Who was paid" name="payee" required/>
        <Field label="Payment reference" name="reference" required autocomplete="off"/>
        <FormButtons accept="Record it" on.cancel={@open = none}/>
      </form>
    </FormDialog>
  }
  if @open == :lowering {
    title = "Lower the award of {dollars(award.amount)}"
    <FormDialog label={title} on.close={@open = none}>
      <h2>{title}</h2>
      <form
        on.submit={
          await Server.awards.lower(@decision.seen, form)
          toasts.show("The award is lowered.")
          if @open == :lowering { @open = none }
        }
      >
        <p>"{dollars(award.paid())} of it is paid. The difference goes back to the fund."</p>
        <MoneyField label="New award" name="amount" required autofocus/>
        <Reason/>
        <FormButtons accept="Lower it" on.cancel={@open = none}/>
      </form>
    </FormDialog>
  }
}

view Reason() {
  <label>"Reason, which the applicant sees" <textarea name="reason" required></textarea></label>
}
