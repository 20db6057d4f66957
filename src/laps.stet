// Facts about counting around a circle, for the proofs in other modules.

pub proof fn whole_laps_are_ignored(at: Int, laps: Int, lap: Int) {
  require lap > 0

  claim (at + laps * lap).floor_mod(lap) == at.floor_mod(lap)
}

pub proof fn same_point_is_whole_laps_apart(a: Int, b: Int, lap: Int) {
  require lap > 0, a.floor_mod(lap) == b.floor_mod(lap)

  claim a - b == (a.floor_div(lap) - b.floor_div(lap)) * lap
}

pub proof fn moving_on(at: Int, step: Int, lap: Int) {
  require lap > 0

  claim (at.floor_mod(lap) + step).floor_mod(lap) == (at + step).floor_mod(lap)
}

pub proof fn neighbors_a_lap_on(at: Int, lap: Int) {
  require lap > 0

  claim (at + lap).floor_mod(lap) == at.floor_mod(lap)
  claim (at + lap + 1).floor_mod(lap) == (at + 1).floor_mod(lap)
  claim (at + lap - 1).floor_mod(lap) == (at - 1).floor_mod(lap)
}

// Counting dancers around their ring comes to the same bearing as counting on past a lap.
pub proof fn counting_around(from: Int, count: Int, dancers: Int, apart: Int) {
  require dancers > 0, apart > 0

  claim (from + count.floor_mod(dancers) * apart).floor_mod(dancers * apart)
    == (from + count * apart).floor_mod(dancers * apart)
}

pub proof fn even_lap_keeps_parity(at: Int, lap: Int) {
  require lap > 0, lap % 2 == 0

  claim at.floor_mod(lap) % 2 == at.floor_mod(2)
}
