// What an applicant says about their household. A form shows the message that follows each `where`.

pub const max_household_size = 30

pub type HouseholdSize = Int
  where 1 <= it <= max_household_size, "Enter a number from 1 to 30, counting the applicant."

pub type Address = Text
  where not it.is_blank() and it.char_count() <= 200, "Enter an address of up to 200 characters."

pub data Details { address: Address, size: HouseholdSize }
