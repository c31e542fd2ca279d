// Lemmas that add up a meter's use by the day.

part of meters

proof fn use_adds_up(meters: [Meter], id: MeterId, from: Int, middle: Int, to: Int) {
  claim fair.net_use(meters, id, from, to)
    == fair.net_use(meters, id, from, middle) + fair.net_use(meters, id, middle, to)
}

proof fn use_in_a_spell(
  concourse: Concourse,
  id: MeterId,
  room: Room,
  spell: Spell,
  tenant: TenantId,
  to: Int,
) {
  require room.is_in(concourse.shops) and fair.is_let_once(concourse.shops)
  require room.is_held_through(spell) and spell.days.from <= to <= spell.days.to
  decreases to - spell.days.from

  claim fair.own_use(concourse, id, room.unit.id, tenant, spell.days.from, to)
    == if spell.payer == :tenant(tenant) {
      fair.net_use(concourse.meters, id, spell.days.from, to)
    } else {
      0
    }

  if to > spell.days.from {
    use_in_a_spell(concourse, id, room, spell, tenant, to - 1)
    tells_the_same(room, concourse.shops, to - 1)
    use_adds_up(concourse.meters, id, spell.days.from, to - 1, to)
  }
}
