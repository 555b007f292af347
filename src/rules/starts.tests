// Starts that succeed, and starts that fail.
import ../machine { Lead }

test "a rotor starts from any angle, even one that the first field has no pull on" {
  set_time_limit(120s)
  cycle = spin(2000, Setup { rotor_degrees: each(0, 45, 89, 90, 135), load_grams: 300 })
  expect cycle.outcome == :completed and cycle.final_rpm.abs() < 2.0
}

test "a jammed rotor is a failed start" {
  cycle = spin(2000, Setup { drag_millinewton_meters: 500, winding_celsius: each(0, 100) })
  expect cycle.outcome == :fault(:no_start) and cycle.top_rpm == 0.0
  expect cycle.phases == [:park, :align, :blind_start, :off]
}

test "a rotor that slips from the field is a failed start" {
  cycle = spin(2000, Setup { drag_millinewton_meters: 130 })
  expect cycle.outcome == :fault(:no_start) and cycle.top_rpm > 0.0
  expect cycle.phases == [:park, :align, :blind_start, :off]
}

test "an open lead is a failed start" {
  cycle = spin(2000, Setup { open_lead: each(Lead.all) })
  expect cycle.outcome == :fault(:open_winding) and cycle.phases == [:park, :off]
}
