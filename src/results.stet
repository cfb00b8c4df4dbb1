// All that's shown of one household. Its result is worked out each time, and never saved, so it
// can't fall behind its months or the bands.
import server/backend { User }
import ../share/assessment { Assessment, Months, assess }
import ../share/household { Details }
import ./access
import ./account
import ./months
import ./state { Household, State }

pub data Application {
  id: Text,
  name: Text,
  details: Details,
  applied_at: Moment,
  months: Months,
  assessment: Assessment,
}

// Gives none until the user has applied.
export query mine(user: User, db: State) -> Application? {
  application(db, user, user.id, try access.find_household(db, user, user.id))
}

pub data Case { application: Application, may_review: Bool }

export query for_review(user: User, db: State, id: Text) -> Case {
  access.check_is_staff(user)
  Case {
    application: application(db, user, id, access.household(db, user, id)),
    may_review: access.may_review(user, id),
  }
}

pub fn application(db: State, user: User, id: Str, household: Household) -> Application {
  shown = months.all_shown(db, user, id, household)
  Application {
    id,
    name: account.name_of(db, id),
    details: household.details,
    applied_at: household.applied_at,
    months: shown,
    assessment: assess(shown, household.details.size, db.bands),
  }
}
