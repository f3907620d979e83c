test "air agrees with the tables of NACA Report 1135" {
  (mach, pressure, temperature, area, turn) = each(
    (1.0, 0.5283, 0.8333, 1.0, 0.0),
    (1.5, 0.2724, 0.6897, 1.176, 11.905),
    (2.0, 0.1278, 0.5556, 1.6875, 26.380),
    (3.0, 0.02722, 0.3571, 4.235, 49.757),
    (5.0, 0.001890, 0.1667, 25.0, 76.920),
  )
  expect air.pressure_ratio(mach).is_near(pressure, pressure * 5e-4)
  expect air.temperature_ratio(mach).is_near(temperature, 5e-5)
  expect air.area_ratio(mach).is_near(area, 5e-4)
  expect air.prandtl_meyer(mach).to_degrees().is_near(turn, 5e-4)
}

test "helium at Mach 3 has the exact ratios of a monatomic gas" {
  helium = Gas { gamma: 5.0 / 3.0, constant: 2077.0 }
  expect helium.temperature_ratio(3.0).is_near(1.0 / 4.0, 1e-14)
  expect helium.pressure_ratio(3.0).is_near(1.0 / 32.0, 1e-14)
  expect helium.area_ratio(3.0).is_near(3.0, 1e-14)
}

test "a gamma just above 1 gives the limit of constant temperature" {
  gas = Gas { ..air, gamma: 1.0 + 1e-15 }
  expect gas.pressure_ratio(1.1).ln().is_near(-0.605, 1e-12)
}

test "the Mach angle is found from the Prandtl-Meyer angle" {
  gas = Gas { ..air, gamma: each(1.1, 1.4, 1.67) }
  mach = each(1.0, 1.0001, 1.3, 2.0, 6.0, 20.0)
  expect gas.mach_angle(gas.prandtl_meyer(mach)).sin().is_near(1.0 / mach, 1e-12)
}

test "normal shocks in air agree with the tables of NACA Report 1135" {
  (mach, behind, jump, recovery) = each(
    (1.0, 1.0, 1.0, 1.0),
    (1.5, 0.7011, 2.458, 0.9298),
    (2.0, 0.5774, 4.5, 0.7209),
    (5.0, 0.4152, 29.0, 0.06172),
  )
  expect air.mach_behind_shock(mach).is_near(behind, 5e-5)
  expect air.shock_pressure_jump(mach).is_near(jump, 5e-4)
  expect air.shock_recovery(mach).is_near(recovery, 5e-5)
}

test "choked air obeys Fliegner's formula" {
  expect air.mass_flux(1.0, 1e5, 400.0).is_near(0.04041 * 1e5 / 20.0, 0.03)
}

expect air.subsonic_mach(1.3398).is_near(0.5, 5e-5)
expect air.supersonic_mach(25.0).is_near(5.0, 1e-12)

test "every gas that can be given has a sonic state" {
  gamma = each(1.0.nextafter(2.0), 1.0 + 1e-9, 1.05, 1.4, 1.67, 100.0, 1e15, 1e30)
  expect Gas { ..air, gamma }.has_sonic_state()
}
