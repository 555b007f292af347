// What the controller does when the mains fail, and the rotor has to feed the supply. It first
// burns less, and then brakes just enough to keep itself alive. So the supply settles between 40 V
// and 42 V.
part of controller

const full_burning_above = mains.low_volts * one
const no_feeding_above = 41 * one
const empty_supply = 40 * one

// Below this speed a hot motor can't feed the drive, whatever it does. So the brake keeps its d
// current even without the mains, to have it in place if they return.
const feeding_speed = 1000 * rpm

// Above this speed, all of the d current takes up to 43.5 V. The full brake keeps the supply well
// above that, but a soft one lets it sag in a cut. The current loop would then run out of voltage,
// and brake harder than it was asked to. So there it begins to burn less at 44 V, and not at 42 V.
const voltage_hungry_speed = 11_000 * rpm
const headroom = 2 * one

// Whether the last tick of the spin-up or the hold fed the drive, and if so, what the supply read.
// `MainsMonitor` has that reading too, but it's part of the supervision, which may be a whole block
// behind a controller that runs ahead. Two separate fields would slow the scout's loop.
type Feeding = idle | active(last_supply: Count)

// In a spin-up or a hold, brakes just enough to keep a low supply up, until the mains return.
inline fn Controller.feed_drive(edit self, supply: Supply) {
  if mains.is_low(supply) {
    // Weak mains take a few ticks to lift the supply, so it's their leap that ends the braking.
    is_back = @feeding is :active(earlier) and mains.is_leap(earlier, supply)
    amps = if is_back { 0 } else { feeding_amps(inverter.volts(supply)) }
    @current_loop.jump_to(Vector { y: -amps })
    @feeding = :active(supply)
  } else if @feeding is :active(_) {
    // Strong mains lift it clear in one tick, and the slew would take 50 ms for each amp.
    @current_loop.limit_braking(0)
    @feeding = :idle
  }
}

// In the brake phase, the braking current carries on, and the d current burns only what's left
// over.
inline fn Controller.sustain_braking(edit self, strength: Strength, supply: Supply) {
  volts = inverter.volts(supply)
  needs_headroom = strength < full_strength and @observer.speed >= voltage_hungry_speed
  usable = if needs_headroom { volts - headroom } else { volts }
  if usable >= full_burning_above { return }

  var demand = @current_loop.demand
  if @observer.speed >= feeding_speed { demand.x = min(demand.x, burning_allowance(usable)) }

  // Even the softest brake can feed the drive above 1,500 rpm, so it needn't go beyond its setting.
  if mains.is_low(supply) {
    demand.y = min(demand.y, -min(feeding_amps(volts), torque.braking_amps(strength)))
  }

  @current_loop.jump_to(demand)
}

// The part of the d current that the supply can spare.
fn burning_allowance(supply: Volts) -> Fixed {
  spare = supply.clamp(empty_supply, full_burning_above) - empty_supply
  holding_amps * spare / (full_burning_above - empty_supply)
}

expect [43, 42, 41, 39].map(volts => burning_allowance(volts * one))
  == [7 * one, 7 * one, 7 * one / 2, 0]

// The size of the smallest braking current that the supply needs.
fn feeding_amps(supply: Volts) -> Fixed {
  claim 0 <= result <= max_braking_amps

  lack = no_feeding_above - supply.clamp(empty_supply, no_feeding_above)
  max_braking_amps * lack / (no_feeding_above - empty_supply)
}

expect feeding_amps(42 * one) == 0 and feeding_amps(81 * one / 2) == max_braking_amps / 2
