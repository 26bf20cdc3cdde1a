// The stars that a mission earns, and so what help costs.
part of mission

// A star for docking, another if the first diagram flown was wholly right, and a third if that was
// also done without help, in six tests or, in a Lifeboat, at par.
pub fn Mission.stars(self) -> Int {
  spec is_right = @diagram.dead == @capsule.wiring.dead and every switch: Switch {
    @diagram.place_of(:letter(switch)) == @capsule.wiring.nozzle_of(switch)
  }

  spec is_thrifty = match @chart {
    some(chart) => @readings.sum(reading => price_on(@chart, reading.pair) else 0) <= chart.par()
    none => @readings.size <= 6
  }

  spec is_unaided = @explained.is_empty() and @placement is none

  claim 0 <= result <= 3 and (result >= 1) == (@stage == :docked)
  claim (result >= 2) == (result >= 1 and is_right and not @has_missed and @star_limit >= 2)
  claim (result == 3) == (result >= 2 and is_thrifty and is_unaided and @star_limit == 3)

  if @stage != :docked { return 0 }
  if @has_missed or @diagram.to_wiring() != @capsule.wiring { return 1 }
  if @is_third_star_in_reach() { 3 } else { min(@star_limit, 2) }
}

// Whether docking by the right diagram would earn three stars. Help is free once it wouldn't.
pub fn Mission.is_third_star_in_reach(self) -> Bool {
  had_help = not @explained.is_empty() or @placement is not none
  @star_limit == 3 and is_within_allowance(@serial.model, @fuel) and not (@has_missed or had_help)
}

// The price that the page names is what help would really cost a player who went on to dock by the
// right diagram, whatever their diagram is now.
pub proof fn help_costs_what_is_said(now: Mission, unaided: Mission, aided: Mission) {
  require identical(unaided, Mission { ..now, diagram: unaided.diagram, stage: unaided.stage })
  require unaided.stage == :docked and unaided.diagram.to_wiring() == now.capsule.wiring
  require identical(aided, Mission {
    ..unaided,
    explained: aided.explained,
    placement: aided.placement,
  })

  require not aided.explained.is_empty() or aided.placement is not none
  claim now.is_third_star_in_reach() == (unaided.stars() == 3)
  claim unaided.stars() - aided.stars() == if now.is_third_star_in_reach() { 1 } else { 0 }
}
