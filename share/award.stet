// What a household has been granted for one season, and what has been paid of it.
import ./basis { Basis }
import ./money { Amount, Usd }
import ./season { Season }
import ./timing { Timing }

pub type PaidAmount = Usd where 0 < it <= 1_000_000, "Enter an amount above $0, up to what's left."

pub type Remark = Text
  where not it.is_blank() and it.char_count() <= 500, "Fill this in, with up to 500 characters."

pub data Payment { amount: PaidAmount, payee: Remark, reference: Remark }

// A payment as its award lists it. None is ever removed, so it's known by its place in the list.
pub data Recorded { at: Moment, payment: Payment, voided_for: Remark? = none }

pub fn total_paid(payments: [Recorded]) -> Usd {
  claim result.units
    == payments.filter(it => it.voided_for is none).sum(it => it.payment.amount.units)

  payments.sum(it => if it.voided_for is none { it.payment.amount } else { Usd.units(0) })
}

// `revision` goes up with each change of the amount, so that an award that was changed and changed
// back can be told from the one that someone saw. `lowered_for` is the latest lowering's reason,
// until the award is granted again.
pub data Award {
  season: Season,
  amount: Amount,
  revision: Int,
  payments: List<Recorded>,
  lowered_for: Remark?,
}

pub fn Award.paid(self) -> Usd { total_paid(@payments) }
pub fn Award.left(self) -> Usd { @amount - @paid() }

// What a caseworker can do to an award.
pub type AwardChange =
  | granted(Basis)
  | lowered(was: Amount, now: Amount, reason: Remark)
  | paid(Payment)
  | voided(position: Size, payment: Payment, reason: Remark)

pub fn award_for(awards: [Award], season_id: Int?) -> Award? {
  awards.first_where(it => it.season.id == season_id)
}

// Whether a result gives more than has been granted for its application's season.
pub fn is_estimate(help: Usd?, timing: Timing, awards: [Award]) -> Bool {
  timing is not :no_seasons
    and help is some(amount)
    and amount > (award_for(awards, timing.season()?.id)?.amount else 0)
}
