// Why a player can't have what they asked for. `views.refusal` puts each reason into words.
import ./crew_name { Name }
import ./records { Cut, Listed }

pub type Refusal =
  // Seats
  | no_crew
  | already_joined
  | street_full
  | name_taken
  // A crew's stack, crate and queue
  | too_close(neighbour: Name)
  | crate_is_open
  | not_yours(Listed)
  | not_cut(Cut)
  | being_pressed(Cut)
  | queue_full
  // Buying an exclusive
  | not_for_sale(Listed)
  | sold(Listed, owner: Name)
  | too_dear(Listed)
  // Cutting a special
  | too_late_to_cut
  | no_cuts_left
  | no_such_crew
  | own_crew
  | not_ahead(rival: Name)
  | cut_too_dear(Cut)
  // Looking around
  | no_such_dancer
  | not_played_yet
  // The clock, and starting another night
  | just_played(round: Int)
  | night_is_over
  | night_is_not_over
  | still_reading(time_left: Duration)
  | awaiting(names: List<Name>, time_left: Duration)
  // The mike
  | too_much_talk(time_left: Duration)
