// A tune, arranged for all the choirs.
import ./entrances { Delay, Entrance, Trial, Tune }
import ./theory { is_available, lap_clashes }

pub const choir_count = 8

pub type ChoirCount = Int where 1 <= it <= choir_count

// The choirs are numbered from 0, in the order that they join.
pub type Choir = Int where 0 <= it < choir_count

// The first choir sings the line just as it was drawn.
pub const lead = Entrance { delay: 0, shift: 0 }

spec fn is_best(tune: Tune, chosen: Entrance, singing: [Entrance]) -> Bool {
  is_available(tune.scale, chosen, singing) and every other: Entrance {
    if is_available(tune.scale, other, singing) {
      lap_clashes(tune, chosen, singing) <= lap_clashes(tune, other, singing)
    }
  }
}

pub type Round { pub readonly tune: Tune, pub readonly entrances: List<Entrance> }
  claim @entrances.size == choir_count and @entrances[0] == lead
  // Each new choir takes the available entrance with the fewest clashes.
  claim every choir in 1..choir_count { is_best(@tune, @entrances[choir], @entrances[..choir]) }

pub fn Round.new(tune: Tune) -> Round {
  claim result.tune == tune
  claim never panics

  var entrances: List<Entrance> = [lead]
  for next in 1..choir_count {
    invariant entrances.size == next and entrances[0] == lead
    invariant every choir in 1..next { is_best(tune, entrances[choir], entrances[..choir]) }

    entrances.push(best_entrance(tune, entrances))
  }

  Round { tune, entrances }
}

// There are more beats than choirs, so some entrance is always available.
proof fn some_beat_is_free(singing: [Entrance]) {
  require singing.size < choir_count

  claim any delay: Delay {
    every other in singing { other.delay != delay }
  }

  if every delay in 0..16 {
    singing.find_where(other => other.delay == delay) is not none
  } {
    pigeonhole_in_range(
      range_list(0, 16),
      delay => singing.find_where(other => other.delay == delay) else 0,
      0,
      singing.size,
    )
  }
}

fn best_entrance(tune: Tune, singing: [Entrance]) -> Entrance {
  proved require singing.size < choir_count

  claim is_best(tune, result, singing)

  proof some_beat_is_free(singing)
  prove any delay: Delay { tune.is_available(Entrance { delay, shift: 0 }, singing) }
  tune.rank_entrances(singing)[0].entrance
}

// The cheapest way not to clash is to sing along with another choir, which wouldn't be a round.
pub proof fn no_choir_hides_in_another(round: Round, earlier: Choir, later: Choir) {
  claim if earlier < later {
    round.entrances[earlier].delay != round.entrances[later].delay
  }
}

// The entrances that this choir had to choose from.
pub fn Round.ranking(self, choir: Choir) -> List<Trial> {
  @tune.rank_entrances(@entrances[..choir])
}

// How often in a lap this choir clashes with those that joined before it.
pub fn Round.clashes(self, choir: Choir) -> Int {
  claim result == lap_clashes(@tune, @entrances[choir], @entrances[..choir])

  @tune.count_clashes(@entrances[choir], @entrances[..choir])
}

// The clashes of the first so many choirs, added up.
pub fn Round.total(self, choirs: ChoirCount) -> Int {
  claim result == range_list(0, choirs)
    .sum(choir => lap_clashes(@tune, @entrances[choir], @entrances[..choir]))

  var total = 0
  for choir in 0..choirs { total += @clashes(choir) }
  total
}
