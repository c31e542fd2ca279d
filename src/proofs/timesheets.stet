// Lemmas that add up a unit's minutes.

part of timesheets

pub proof fn minutes_add_up(
  concourse: Concourse,
  unit: UnitId,
  payer: Payer,
  from: Int,
  middle: Int,
  to: Int,
) {
  require from <= middle <= to
  claim all_minutes(concourse, unit, from, to)
    == all_minutes(concourse, unit, from, middle) + all_minutes(concourse, unit, middle, to)
  claim minutes_for(concourse, unit, payer, from, to)
    == minutes_for(concourse, unit, payer, from, middle)
      + minutes_for(concourse, unit, payer, middle, to)
}

proof fn adds_a_piece(
  room: Room,
  concourse: Concourse,
  holder: Payer,
  from: Int,
  piece: Span,
  payer: Payer?,
) {
  spec (shops, standard, unit) = (concourse.shops, concourse.standard_hours, room.unit.id)

  require room.is_in(shops) and fair.is_let_once(shops) and from <= piece.from <= piece.to
  require every minute in piece.from..piece.to {
    fair.minute_of(room.shops, standard, unit, minute) == payer
  }

  claim minutes_for(concourse, unit, holder, from, piece.to)
    == minutes_for(concourse, unit, holder, from, piece.from)
      + if payer == some(holder) { piece.to - piece.from } else { 0 }
  claim all_minutes(concourse, unit, from, piece.to)
    == all_minutes(concourse, unit, from, piece.from)
      + if payer is none { 0 } else { piece.to - piece.from }

  prove every minute in piece.from..piece.to {
    fair.minute_of(shops, standard, unit, minute) == payer
  } by {
    tells_the_same(room, shops, minute)
    tells_the_same(room, shops, minute.floor_div(1440))
    tells_the_same(room, shops, minute.floor_div(1440) - 1)
  }

  minutes_add_up(concourse, unit, holder, from, piece.from, piece.to)
}
