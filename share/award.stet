// What a household has been granted for one season.
import ./basis { Basis }
import ./money { Amount }
import ./season { Season }

// `revision` goes up with each change of the amount, so that an award that was changed and changed
// back can be told from the one that someone saw.
pub data Award { season: Season, amount: Amount, revision: Int }

// What a caseworker can do to an award.
pub type AwardChange = granted(Basis)

pub fn award_for(awards: [Award], season_id: Int?) -> Award? {
  awards.first_where(it => it.season.id == season_id)
}
