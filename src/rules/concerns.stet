// Decides whether a hotel is hoarding or losing an item.
import json { Json }
import sql { Row }

pub type Concern = hoarding | losing | needs_count
pub Concern is Json

pub data Position {
  par: Int,
  held: Int,           // by the books
  last_counted: Int?,  // none if the item has never been counted there
  lost: Int,           // confirmed lately, less what has turned up
}

pub Position is Json
pub Position is Row

// Linen that goes into a hotel and doesn't come out looks the same on the books whether it's in a
// closet or in a guest's suitcase. Only a count can tell, so until then neither is alleged.
pub fn Position.has(self, concern: Concern) -> Bool {
  match concern {
    :hoarding => @is_far_over_par(@held) and @was_counted_over_par()
    :losing => @lost > 0
    :needs_count => @held < 0 or (@is_far_over_par(@held) and not @was_counted_over_par())
  }
}

fn Position.was_counted_over_par(self) -> Bool {
  @last_counted is some(pieces) and @is_far_over_par(pieces)
}

// A delivery that has just come can put a hotel a little over.
const allowed_percent_of_par = 125

fn Position.is_far_over_par(self, pieces: Int) -> Bool {
  pieces * 100 > @par * allowed_percent_of_par
}
