// Whether the tunnel's tank lasts the run at a supply pressure, and the searches for the pressure,
// the volume or the width that would make it last. The tank's own rule is in tank.stet.
part of supply

// What a choked throat takes at this supply pressure.
pub fn Tunnel.draw(self, pressure: F64) -> Draw {
  Draw { gas: @gas, temperature: @temperature, pressure, mass_flow: @mass_flow(pressure, 1.0, 1.0) }
}

// Whether a choked throat can be fed at this pressure for the whole run.
pub fn Tunnel.lasts(self, pressure: F64) -> Bool {
  if @tank is some(source) { source.lasts(@draw(pressure)) } else { true }
}

// The pressure below which a choked throat lasts the run, if there's a tank.
pub fn Tunnel.lasts_below(self) -> F64? {
  require @gas.has_sonic_state()

  claim (result is none) == (@tank is none)
  claim if result is some(limit) and @tank is some(source) {
    limit <= source.pressure and every pressure: Positive {
      if pressure < limit { @lasts(pressure) }
    }
  }

  source = try @tank
  if source.refill(@gas) >= @draw(source.pressure).mass_flow {
    prove every pressure: Positive {
      if pressure < source.pressure { @lasts(pressure) }
    } by {
      flow_rises(self, @width, pressure, source.pressure)
    }

    return source.pressure
  }

  limit = roots.bracket(0.0, source.pressure, pressure => not @lasts(pressure)).0
  prove every pressure: Positive {
    if pressure < limit { @lasts(pressure) }
  } by {
    narrower_or_lower_lasts(self, limit, @width, pressure)
  }

  limit
}

pub fn Tunnel.with_volume(self, volume: Positive) -> Tunnel {
  Tunnel { ..self, tank: @tank.map(source => Tank { ..source, volume }) }
}

pub fn Tunnel.with_width(self, width: Positive) -> Tunnel { Tunnel { ..self, width } }

// The smallest tank in which this pressure lasts, unless no size that can be given is enough. This
// and the width are searched for by the test that marks a row, since a formula would round apart
// from it.
pub fn Tunnel.volume_to_last(self, pressure: Positive) -> Positive? {
  require @gas.has_sonic_state()

  claim (result is none) == not @with_volume(most_positive).lasts(pressure)
  claim if result is some(least) {
    every volume: Positive {
      if volume >= least { @with_volume(volume).lasts(pressure) }
    }
  }

  if not @with_volume(most_positive).lasts(pressure) { return none }

  enough =
    roots.bracket(least_positive, most_positive, volume => @with_volume(volume).lasts(pressure)).1
  prove every volume: Positive {
    if volume >= enough { @with_volume(volume).lasts(pressure) }
  } by {
    flow_rises(self, @width, pressure, pressure)
    if @with_volume(enough).tank is some(source) {
      tank.easier_run_lasts(source, @draw(pressure), volume, @draw(pressure))
    }
  }

  enough
}

// How far the nozzle has to narrow for this pressure to last, unless no width that can be given
// will do.
pub fn Tunnel.width_to_last(self, pressure: Positive) -> Positive? {
  require @gas.has_sonic_state()

  claim (result is none) == not @with_width(least_positive).lasts(pressure)
  claim if result is some(most) {
    every width: Positive {
      if width <= most { @with_width(width).lasts(pressure) }
    }
  }

  if not @with_width(least_positive).lasts(pressure) { return none }

  widest = roots.bracket(least_positive, @width, width => not @with_width(width).lasts(pressure)).0
  prove every width: Positive {
    if width <= widest { @with_width(width).lasts(pressure) }
  } by {
    narrower_or_lower_lasts(@with_width(widest), pressure, width, pressure)
  }

  widest
}

// If a run lasts, so does one that's narrower or at a lower pressure.
proof fn narrower_or_lower_lasts(tunnel: Tunnel, high: F64, narrower: Positive, low: Positive) {
  require tunnel.gas.has_sonic_state(), tunnel.lasts(high)
  require narrower <= tunnel.width, low <= high <= 1e30
  claim tunnel.with_width(narrower).lasts(low)

  flow_rises(tunnel, narrower, low, high)
  if tunnel.tank is some(source) {
    tank.easier_run_lasts(
      source,
      tunnel.draw(high),
      source.volume,
      tunnel.with_width(narrower).draw(low),
    )
  }
}

proof fn flow_rises(tunnel: Tunnel, narrower: Positive, low: Positive, high: F64) {
  require tunnel.gas.has_sonic_state(), narrower <= tunnel.width, low <= high <= 1e30
  claim tunnel.with_width(narrower).draw(low).mass_flow <= tunnel.draw(high).mass_flow <= 1e200

  gas.sonic_flux_rises(tunnel.gas, tunnel.temperature, low * 1000.0, high * 1000.0)
  product_grows(tunnel.throat_height, tunnel.throat_height, narrower, tunnel.width)
  product_grows(tunnel.throat_height, 1e30, tunnel.width, 1e30)
  (small, large) = (tunnel.throat_height * narrower, tunnel.throat_height * tunnel.width)
  quotient_grows(small, large, 1e6, 1e6)
  quotient_grows(large, 1e61, 1e6, 1e6)

  less = tunnel.gas.mass_flux(1.0, low * 1000.0, tunnel.temperature)
  more = tunnel.gas.mass_flux(1.0, high * 1000.0, tunnel.temperature)
  product_grows(less, more, small / 1e6, large / 1e6)
  product_grows(more, 1e100, large / 1e6, 1e56)
  prove identical(tunnel.with_width(narrower).draw(low).mass_flow, less * (small / 1e6) * 1.0)
  prove identical(tunnel.draw(high).mass_flow, more * (large / 1e6) * 1.0)
  product_grows(less * (small / 1e6), more * (large / 1e6), 1.0, 1.0)
  product_grows(more * (large / 1e6), 1e157, 1.0, 1.0)
}
