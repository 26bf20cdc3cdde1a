// Firing a test, and paying for it.
part of mission

pub type Refusal = launched | already_tested | locked | out_of_fuel

pub fn Mission.reading_for(self, pair: Pair) -> Reading? {
  @readings.first_where(reading => reading.pair == pair)
}

// This is none if the pair is locked.
pub fn Mission.price_of(self, pair: Pair) -> Int? {
  claim if @chart is some(chart) { result == chart.price_of(pair) } else { result == 2 }

  price_on(@chart, pair)
}

pub fn Mission.tank(self) -> Int {
  claim match @serial.model {
    :trainer => result == 16
    :freighter => result == 14
    :prototype | :derelict => result == 12
    :lifeboat => @chart is some(chart) and result == chart.par() + 4
  }

  full_tank(@serial.model, @chart)
}

pub fn Mission.spent(self) -> Int { @tank() - @fuel }

// Why this pair can't be fired now, if it can't.
pub fn Mission.refusal(self, pair: Pair) -> Refusal? {
  if @stage != :working { return :launched }
  if @readings.any(reading => reading.pair == pair) { return :already_tested }
  price = @price_of(pair) else return :locked
  if @fuel < price { return :out_of_fuel }
  none
}

// Whether the pair is unfired and unlocked, and can be paid for.
spec fn Mission.can_buy(self, pair: Pair) -> Bool {
  is_new = every reading in @readings { reading.pair != pair }
  is_new and @price_of(pair) is some(price) and price <= @fuel
}

pub fn Mission.has_test_left(self) -> Bool {
  claim result == (@stage == :working and any pair: Pair { @can_buy(pair) })

  all_pairs.any(pair => @refusal(pair) is none)
}

// Returns false if the test is refused.
pub fn Mission.fire(edit self, pair: Pair) -> Bool {
  claim result == (old @stage == :working and old @can_buy(pair))
  claim if result {
    old @price_of(pair) == old @fuel - @fuel and @readings == old @readings + [@capsule.fire(pair)]
  }

  claim if not result { identical(self, old self) }
  claim @stage == old @stage and @explained == old @explained and @has_missed == old @has_missed

  if @refusal(pair) is not none { return false }
  price = @price_of(pair) else panic("a locked pair is refused")
  @readings.push(@capsule.fire(pair))
  @fuel -= price
  true
}
