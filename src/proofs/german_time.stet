// Why a reading stays reached, even when the clocks go back.
part of german_time

pub proof fn clocks_stay_reached(reading: Int, at: Int, earlier_reading: Int, later: Int) {
  about has_reached(reading, at), has_reached(earlier_reading, later)
  claim if has_reached(reading, at) and earlier_reading <= reading and at <= later {
    has_reached(earlier_reading, later)
  }
}
