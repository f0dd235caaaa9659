// The flag on the ruler, from which the player reads the sled's year.
import ./bench { Bench }
import ./bridge { Bridge }
import ./expedition { Expedition, sled_core, the_truth_shows_the_sled, the_bridge_shows_true_years }

// It stands over the sled in one core. Its year is in doubt until the bridge gets there, or a year
// has been named.
pub data Flag { core: Int, column: Int, is_sure: Bool }

// Any core that's drilled through the sled can bring it to the bridge.
pub fn Flag.of(bench: Bench, bridge: Bridge) -> Flag {
  for i, placed in bench.pieces {
    if bridge.is_tied[i] and placed.sled_column() is some(column) {
      return Flag { core: placed.core, column, is_sure: true }
    }
  }

  column = bench.sled_in(sled_core) else panic("the sled isn't in its core")
  Flag { core: sled_core, column, is_sure: false }
}

// The flag that the page shows. After the answer, the cores lie at their true years.
pub fn Flag.shown(expedition: Expedition) -> Flag {
  claim result.is_sure == (expedition.is_over() or expedition.bridge().sled_column is not none)
  claim if result.is_sure { expedition.year_of(result.column) == expedition.sled_year() }

  truth = expedition.truth() else {
    flag = Flag.of(expedition.bench, expedition.bridge())
    proof a_sure_flag_has_the_true_year(expedition, flag)
    return flag
  }

  proof the_truth_shows_the_sled(expedition, truth.bench)
  Flag { ..Flag.of(truth.bench, Bridge.of(truth.bench.pieces)), is_sure: true }
}

// A player who is told that the bridge reaches the sled can trust the year on the flag.
pub proof fn a_sure_flag_has_the_true_year(expedition: Expedition, flag: Flag) {
  require flag == Flag.of(expedition.bench, expedition.bridge())
  claim flag.is_sure == (expedition.bridge().sled_column is not none)
  claim if flag.is_sure { expedition.year_of(flag.column) == expedition.sled_year() }

  the_bridge_shows_true_years(expedition)
}
