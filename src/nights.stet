// Says whom each of a unit's standard hours counts for, and so whose a night is when the unit
// changes hands. Shares by hours and logs both go by this.

import ./calendar { Span, any_has, is_within }
import ./fair
import ./hours { Hours, minutes_in, minutes_per_day }
import ./key { Payer }
import ./site { Room }

// Cuts a day's minutes into pieces, each of which counts for one payer or for nobody.
//
// Standard hours that run past midnight go with the day on which they began. So on the day that a
// unit changes hands, its last holder comes first for those, and the new one has what's left.
pub fn counted_pieces(room: Room, day: Int, standard_hours: Hours) -> List<(Span, Payer?)> {
  claim minutes_in(day).is_made_of(result.map(each => each.0))
  claim every (piece, payer) in result {
    every minute in piece.from..piece.to {
      fair.minute_of(room.shops, standard_hours, room.unit.id, minute) == payer
    }
  }

  minutes = minutes_in(day)
  today = standard_hours.openings(Span { from: day, to: day + 1 })
  last_night = standard_hours.openings(Span { from: day - 1, to: day })
  (holder, last_holder) = (room.holder(day), room.holder(day - 1))
  open = counted_times(room, holder, minutes)
  open_late = if last_holder == holder {
    copy open
  } else {
    counted_times(room, last_holder, minutes)
  }

  pieces = minutes.cut_by(today + last_night + open + open_late)
  var counted = List<(Span, Payer?)>()
  for at, piece in pieces {
    invariant counted.map(each => each.0) == pieces[..at]
    invariant every (each, payer) in counted {
      every minute in each.from..each.to {
        fair.minute_of(room.shops, standard_hours, room.unit.id, minute) == payer
      }
    }

    is_today = any_has(today, piece.from)
    is_late = any_has(last_night, piece.from) and not is_today
    payer: Payer? = if is_late and any_has(open_late, piece.from) {
      last_holder
    } else if (is_today or is_late) and any_has(open, piece.from) {
      holder
    } else {
      none
    }

    // Nothing opens or closes within the piece, so its first minute speaks for all of it.
    prove piece.is_uncut_by(today + last_night + open + open_late)
    counted.push((piece, payer))
  }

  counted
}

// A tenant counts while its shop is open, and a vacant unit counts all the time.
fn counted_times(room: Room, holder: Payer, minutes: Span) -> List<Span> {
  claim every minute in minutes.from..minutes.to {
    is_within(minute, result) == fair.counts(room.shops, room.unit.id, holder, minute)
  }

  if holder is :tenant(tenant) { room.openings_near(tenant, minutes) } else { [minutes] }
}

pub spec fn is_vacant(room: Room, standard: Hours, minute: Int) -> Bool {
  fair.minute_of(room.shops, standard, room.unit.id, minute) == some(:landlord(:vacant))
}

// Returns the standard hours in which a unit counts as vacant, on the days of these minutes.
pub fn vacant_times(room: Room, minutes: Span, standard_hours: Hours) -> List<Span> {
  claim every minute in minutes.from..minutes.to {
    is_within(minute, result) == is_vacant(room, standard_hours, minute)
  }

  var spans = List<Span>()
  for day in minutes.from.floor_div(minutes_per_day)..minutes.to.ceil_div(minutes_per_day) {
    invariant every minute in minutes.from..minutes.to {
      is_within(minute, spans) == (minute < day * 1440 and is_vacant(room, standard_hours, minute))
    }

    if room.holder(day - 1) is :tenant(_) and room.holder(day) is :tenant(_) { continue }
    pieces = counted_pieces(room, day, standard_hours)
    for at, (piece, payer) in pieces {
      invariant every minute in minutes.from..minutes.to {
        is_within(minute, spans)
          == (minute < minutes_in(day).reached(pieces.map(each => each.0), at)
            and is_vacant(room, standard_hours, minute))
      }

      if payer == some(:landlord(:vacant)) { spans.push(piece) }
    }
  }

  spans
}
