// What a crew may be called.

pub const max_name_size = 12

// What a report has in place of a crew's name, for a dancer who's wandering.
pub const no_crew_name = "street"

// Everyone sees a name, so it can't hold anything that would disturb a terminal or a table, or
// make a move to that crew read as wandering off.
pub type Name = Text
  where 2 <= it.size <= max_name_size
    and it.bytes.all(byte => byte.is_letter() or byte.is_digit())
    and not it.equals_no_case_ascii(no_crew_name)
