// Why a row of bits can stand for a winal, and a Distance Number be followed a place at a time.
part of day_set

proof fn empty_and_full_rows() {
  claim every kin in 0..20 { not has_kin(0, kin) and has_kin(full_row, kin) }
}

proof fn a_tun_fits_as_a_whole(date: WornDate, one: Day, other: Day) {
  require one.floor_div(360) == other.floor_div(360)
  claim fits_tun(date, one) == fits_tun(date, other)

  prove one.floor_div(7200) == other.floor_div(7200)
}

proof fn cycles_repeat(date: WornDate, cycle: Cycle, day: Day, early: Day) {
  require early == cycle.phase(day.floor_div(20)) * 20 + day.floor_mod(20)
  claim fits_cycle(date, cycle, day) == fits_cycle(date, cycle, early) by { cases cycle }
}

proof fn reached_one_way_or_the_other(days: DaySet, source: [u32], distance: Distance, to: Day) {
  require is_trimmed(source, days)

  spec start = first_winal(days.span) * winal_days
  spec places = distance.places
  claim (any from: Day { days.has(from) and leads(distance, from, to) })
    == ((distance.may_go(forward) and is_reached(source, places, places.size, forward, to - start))
      or (distance.may_go(back) and is_reached(source, places, places.size, back, to - start)))
}

proof fn reached_by_one_more_place(
  source: [u32],
  rows: [u32],
  places: [Readings],
  place: Place,
  way: Value,
  to: Int,
) {
  require Int(place) < places.size, rows.size == source.size, 0 <= to < rows.size * winal_days
  require every position in 0..rows.size * winal_days {
    holds(rows, position) == is_reached(source, places, Int(place), way, position)
  }

  claim is_reached(source, places, Int(place) + 1, way, to)
    == is_one_place_on(rows, place, places[Int(place)], place.sign.highest + 1, way, to)

  prove every from in 0..source.size * winal_days {
    if holds(source, from) and spells(places, Int(place) + 1, signed(way, to - from)) {
      is_one_place_on(rows, place, places[Int(place)], place.sign.highest + 1, way, to)
    }
  } by {
    distances.drop_a_place(places, place, signed(way, to - from))
  }

  prove every value: Value {
    if value <= place.sign.highest
        and allows(places[Int(place)], value)
        and holds(rows, to - signed(way, worth(place, value))) {
      is_reached(source, places, Int(place) + 1, way, to)
    }
  } by {
    spec between = to - signed(way, worth(place, value))
    prove every from in 0..source.size * winal_days {
      if holds(source, from) and spells(places, Int(place), signed(way, between - from)) {
        spells(places, Int(place) + 1, signed(way, to - from))
      }
    } by {
      distances.add_a_place(places, place, signed(way, between - from), value)
    }
  }
}
