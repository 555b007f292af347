// Decides which phase the cycle is in, and how it ends.
must not panic

import ../board
import ./angles { Speed }
import ./datasheet { rpm }
import ./mains { Mains }
import ./strength { Strength, full_strength }

const second = board.ticks_per_second

pub type Rpm = Int where 2000 <= it <= 12_000

// What the operator asked for.
pub data Plan { rpm: Rpm, hold_ticks: Size, brake: Strength = full_strength }

// What the controller is to aim for, in the phases that drive and in those that brake.
pub data Target { rpm: Rpm, brake: Strength }

// The phases, in order. The first two hold the rotor at angles a quarter turn apart, since a field
// has no pull on a magnet that faces exactly away from it.
pub table Phase | title: Str    | is_observed: Bool {
  park          | "park"        | false
  align         | "align"       | false
  blind_start   | "blind-start" | false
  spin_up       | "spin-up"     | true
  hold          | "hold"        | true
  brake         | "brake"       | true
  blind_brake   | "blind-brake" | false
  settle        | "settle"      | false
  off           | "off"         | false
}

pub fn Phase.is_starting(self) -> Bool { self is :park | :align | :blind_start }

pub fn Phase.is_driving(self) -> Bool { self is :spin_up | :hold }

pub table Fault | message: Str {
  overcurrent   | "a phase's current was too high"
  overvoltage   | "the supply's voltage was too high"
  undervoltage  | "the supply's voltage was too low"
  open_winding  | "a winding carries no current"
  not_still     | "the rotor didn't come to rest"
  no_start      | "the rotor didn't follow the blind start"
  lost_rotor    | "the observer lost the rotor"
  too_slow      | "the rotor couldn't reach or keep its speed"
  no_braking    | "the rotor didn't slow down"
  seized        | "the rotor slowed faster than it was braked"
  power_lost    | "the mains were off for too long"
}

pub type Outcome = completed | unbalanced | fault(Fault)

// The observer takes over at the first speed, and gives up at the second.
pub const handover_speed = 600 * rpm
const faint_speed = 400 * rpm

// A hold may be this far short of its speed. In a cut and just after it, it may be further short,
// since a sound rotor loses up to 650 rpm in one that's ridden through.
const max_shortfall = 200 * rpm
const max_excused_shortfall = 1000 * rpm

// No cut takes a sound rotor down to this speed from a hold. A jammed one that's braked from above
// it still has time to be found `seized`.
const least_excused_speed = 1500 * rpm

// What the rest of the firmware has made of this tick's sample.
pub data Signs {
  trip: Fault? = none,
  is_still: Bool = false,
  is_locked: Bool = false,
  is_unbalanced: Bool = false,
  is_seized: Bool = false,
  mains: Mains = :steady,
  speed: Speed = 0,  // the observer's
  field_speed: Speed = 0,
}

// Whether the observer has found the rotor turning with the field, fast enough to take over.
pub fn Signs.can_hand_over(self) -> Bool {
  @is_locked and @field_speed == handover_speed and (@speed - handover_speed).abs() <= 60 * rpm
}

pub type Sequencer {
  pub readonly plan: Plan,
  pub readonly phase: Phase = :park,
  pub readonly outcome: Outcome = :completed,  // This is final once the phase is `off`.
  pub readonly brake: Strength,  // Working this out in each tick would slow the bench's loop.
  pub readonly ticks: Int = 0,
  entered: Int = 0,  // the tick at which this phase began
}
  claim 0 <= @entered <= @ticks and @entered <= latest_entry(@phase, @plan)
  claim @ticks - @entered <= time_allowed(@phase, @plan, @brake)
  // A start can't hang, and nor can a cycle.
  claim if @phase.is_starting() { @ticks <= 17 * second }
  claim @ticks <= @plan.hold_ticks + 400 * second
  claim if @phase.is_starting() or @phase.is_driving() { @outcome is :completed }
  // The operator's setting is only for a cycle that's going well.
  claim @brake == if @outcome is :completed { @plan.brake } else { 100 }

fn time_allowed(phase: Phase, plan: Plan, brake: Strength) -> Size {
  match phase {
    :park | :align | :settle => 5 * second
    :blind_start => 6 * second
    :spin_up => 120 * second
    :hold => plan.hold_ticks
    :brake => 240 * second
    // The field takes under 2.5 s to stop at full strength, and this leaves 2.5 s to spare.
    :blind_brake => 5 * second / 2 * full_strength / brake + 5 * second / 2
    :off => 0
  }
}

// The time allowed for all the phases before this one, with a little for the changes between them.
spec fn latest_entry(phase: Phase, plan: Plan) -> Int {
  match phase {
    :park => 0
    :align => 5 * second + 1
    :blind_start => 10 * second + 2
    :spin_up => 16 * second + 3
    :hold => 137 * second
    :brake => 138 * second + plan.hold_ticks
    :blind_brake => 379 * second + plan.hold_ticks
    :settle => 394 * second + 1 + plan.hold_ticks
    :off => 399 * second + 2 + plan.hold_ticks
  }
}

pub fn Sequencer.new(plan: Plan) -> Sequencer {
  claim result.plan == plan and result.phase is :park and result.ticks == 0

  Sequencer { plan, brake: plan.brake }
}

pub inline fn Sequencer.target(self) -> Target { Target { rpm: @plan.rpm, brake: @brake } }

// Whether the braking has begun, and neither an imbalance nor a fault has been found.
pub spec fn Sequencer.is_braking_normally(self) -> Bool {
  Int(@phase) >= Int(Phase.brake) and @outcome is :completed
}

// Whether the two are the same but for the operator's setting of the brake.
pub spec fn Sequencer.is_like(self, other: Sequencer) -> Bool {
  @plan == Plan { ..other.plan, brake: @plan.brake }
    and (@phase, @outcome, @ticks, @entered)
      == (other.phase, other.outcome, other.ticks, other.entered)
}

pub inline fn Sequencer.advance(edit self, signs: Signs) {
  claim @plan == old @plan
  claim if old @phase is :off { self == old self } else { @ticks == old @ticks + 1 }

  // No phase comes twice, so a rotor that's being braked is never driven again.
  claim Int(@phase) >= Int(old @phase)
  claim if old @phase is not :off and signs.trip is some(fault) {
    @phase is :off and @outcome == :fault(fault)
  }

  // A start ends in one of two ways.
  claim if (old @phase).is_starting() and not @phase.is_starting() {
    (@phase is :spin_up and signs.can_hand_over()) or (@phase is :off and @outcome is :fault(_))
  }

  // The drive only goes off without a fault once the rotor has been seen at rest.
  claim if old @phase is not :off and @phase is :off and @outcome is not :fault(_) {
    old @phase is :settle and signs.is_still
  }

  // An imbalance is answered at once, by braking unless there's a fault too.
  claim if old @phase is :spin_up | :hold and signs.is_unbalanced {
    if signs.trip is none and signs.is_locked {
      @phase is :brake and @outcome is :unbalanced
    } else {
      @phase is :off and @outcome is :fault(_)
    }
  }

  // One that's found during the braking is reported too.
  claim if old @phase is :brake and signs.is_unbalanced { @outcome is not :completed }

  // So is a seizure, even after an imbalance, and nothing else is reported as one.
  claim if old @phase is :brake and signs.is_seized { @outcome is :fault(_) }
  claim if signs.trip is none
      and @outcome is :fault(:seized)
      and old @outcome is not :fault(:seized) {
    old @phase is :brake and signs.is_seized
  }

  // Losing the mains ends the driving, and nothing else is reported as that.
  claim if (old @phase).is_driving() and signs.mains is :lost {
    @phase is :brake | :off and (@outcome is :fault(_) or signs.is_unbalanced)
  }

  claim if signs.trip is none
      and @outcome is :fault(:power_lost)
      and old @outcome is not :fault(:power_lost) {
    (old @phase).is_driving() and signs.mains is :lost and @phase is :brake
  }

  // Unless there's worse news, a hold is `too_slow` just when it's further short than it may be.
  claim if old @phase is :hold
      and signs.trip is none
      and signs.is_locked
      and not signs.is_unbalanced
      and signs.mains is not :lost {
    allowed = if signs.mains is :steady { 200 } else { 1000 }
    (@outcome is :fault(:too_slow))
      == (signs.speed < (@plan.rpm - allowed) * rpm or signs.speed <= 1500 * rpm)
  }

  // A fault only gives way to one that switches the drive off.
  claim if old @outcome is :fault(_) and @phase is not :off { @outcome == old @outcome }

  // Bad news is never taken back, and an imbalance never hides a fault.
  claim if old @outcome is not :completed { @outcome is not :completed }
  claim if old @outcome is :fault(_) { @outcome is :fault(_) }

  if @phase is :off { return }

  decision = @decide(signs)
  @ticks += 1
  if decision.bad_news is some(outcome) { (@outcome, @brake) = (outcome, full_strength) }
  if decision.next is some(phase) { (@phase, @entered) = (phase, @ticks) }
}

// What a tick changes, if anything: the phase, the outcome or both.
data Decision { next: Phase? = none, bad_news: Outcome? = none }

// `abandon` brakes the rotor first, and `switch_off` leaves it to coast.
inline fn abandon(outcome: Outcome) -> Decision { Decision { next: :brake, bad_news: outcome } }

inline fn switch_off(fault: Fault) -> Decision { Decision { next: :off, bad_news: :fault(fault) } }

// The first of these that applies wins.
inline fn Sequencer.decide(self, signs: Signs) -> Decision {
  if signs.trip is some(fault) { return switch_off(fault) }
  if @phase.is_observed and not signs.is_locked { return switch_off(:lost_rotor) }
  if @phase.is_driving() and signs.is_unbalanced { return abandon(:unbalanced) }
  if @phase.is_driving() and signs.mains is :lost { return abandon(:fault(:power_lost)) }

  // This news doesn't change the phase, since the rotor is being braked already.
  bad_news = @trouble_while_braking(signs)
  if @goal_reached(signs) is some(next) { return Decision { next, bad_news } }
  if @is_falling_behind(signs) { return abandon(:fault(:too_slow)) }
  if @ticks - @entered >= time_allowed(@phase, @plan, @brake) { return when_time_is_up(@phase) }

  Decision { bad_news }
}

// A seizure outranks an imbalance, and an earlier fault outranks both.
inline fn Sequencer.trouble_while_braking(self, signs: Signs) -> Outcome? {
  if @phase is not :brake or @outcome is :fault(_) { return none }
  if signs.is_seized { return :fault(:seized) }
  if signs.is_unbalanced { return :unbalanced }

  none
}

// Returns the next phase, if this one has done its job.
inline fn Sequencer.goal_reached(self, signs: Signs) -> Phase? {
  // At first the rotor may only be still because the field hasn't yet had time to move it.
  is_at_rest = signs.is_still and @ticks - @entered >= second / 2
  match @phase {
    :park if is_at_rest => :align
    :align if is_at_rest => :blind_start
    :blind_start if signs.can_hand_over() => :spin_up
    :spin_up if signs.speed >= (@plan.rpm - 10) * rpm => :hold
    :brake if signs.speed <= faint_speed => :blind_brake
    :blind_brake if signs.field_speed == 0 => :settle
    :settle if is_at_rest => :off
    else => none
  }
}

fn Sequencer.is_falling_behind(self, signs: Signs) -> Bool {
  shortfall = @plan.rpm * rpm - signs.speed
  match @phase {
    :spin_up => signs.speed <= faint_speed
    :hold if signs.mains is :steady => shortfall > max_shortfall
    :hold => shortfall > max_excused_shortfall or signs.speed <= least_excused_speed
    else => false
  }
}

table when_time_is_up(phase: Phase) -> Decision {
  :park or :align or :settle => switch_off(:not_still)
  :blind_start               => switch_off(:no_start)
  :spin_up                   => abandon(:fault(:too_slow))
  :hold                      => Decision { next: :brake }
  :brake or :blind_brake     => switch_off(:no_braking)
  :off                       => Decision {}
}
