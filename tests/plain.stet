// A plain run: the same method, on one problem and one point at a time, with no lanes or queue.
//
// The tests expect the package to agree with this bit for bit, and the benchmark times the two. It
// shares no code with the package, so that one slip can't change both. Keep it that way.

import math { pi }
import ./plain_tails { Need, Stride }

pub data Request {
  from: F64,
  to: F64,
  breaks: List<F64>,
  absolute: F64,
  relative: F64,
  budget: Int,
  period: F64 = F64.infinity(),
  scale: F64 = 1.0,
}

// The scale counts only on an infinite range, and only from 1e-300 to 1e300.
fn scale_of(request: Request) -> F64 {
  is_infinite = max(request.from.abs(), request.to.abs()) == F64.infinity()
  if is_infinite { max(1e-300, min(request.scale, 1e300)) } else { 1.0 }
}

pub type Ending = converged | out_of_budget | limited_by_rounding | not_finite | nothing_found
pub data Answer { ending: Ending, area: F64, error: F64, evaluations: Int, parts: List<Part> }

// A part's kind says which ends are never sampled, and the power of u that crowds its points there.
pub type Kind = open_both | closed | open_low(Int) | open_high(Int) | to_infinity | from_infinity

pub data Part {
  from: F64,
  to: F64,
  kind: Kind,
  area: F64 = F64.nan(),
  error: F64 = F64.infinity(),
  evaluations: Int = 0,
  is_measured: Bool = false,
  is_spent: Bool = false,

  // The extremes of its samples.
  low: F64 = 0.0,
  high: F64 = 0.0,
}

// A tail that swings, toward the infinity that has this `sign`. Its strides are `width` wide, and
// run outward from `sign * start`. The last `fresh` of them haven't been measured.
data Tail {
  sign: F64,
  start: F64,
  width: F64,
  scale: F64,
  strides: List<Stride> = [],
  fresh: Int = 0,
  need: Need = :strides,
}

pub fn integrate(request: Request, f: fn(F64) -> F64) -> Answer {
  var parts = first_parts(request), evaluations = 0
  var tails = swinging_tails(parts, request.period, scale_of(request))
  estimate_rests(edit parts, edit tails)
  searched = max(32, 8 * (parts.size - tails.size + 64 * tails.size)) + tails.size
  var goal = Goal {
    absolute: request.absolute / F64(parts.size - tails.size),
    relative: request.relative,
    least_steps: 32,
  }

  // A doubtful answer is looked at more closely, until that has taken 2,000 evaluations in all, and
  // no part that can be split has over a quarter of the error.
  var is_closer = false, closer_left = 2000
  var ending = Ending.converged
  loop {
    left = request.budget - evaluations
    waiting = parts.count(part => not part.is_measured)
    most_steps = [64, 32, 16].first_where(steps => waiting * (steps + 1) <= left) else {
      ending = :out_of_budget
      break
    }

    steps = if tails.any(tail => tail.fresh > 0) { 16 } else { most_steps }
    for edit part in parts {
      if part.is_measured { continue }
      points = measure(edit part, goal, steps, scale_of(request), f)
      evaluations += points
      if is_closer { closer_left -= points }
    }

    estimate_rests(edit parts, edit tails)
    error = total(parts, part => part.error)
    by_relative = request.relative * total(parts, part => part.area).abs()
    tenth = total(parts, part => part.area.abs()) / 10.0
    is_bunched = parts.any(part => {
      is_rest = tails.size > 0 and part.kind is :to_infinity | :from_infinity
      not part.is_spent and not is_rest and part.error > 0.25 * error
    })

    is_unclear = error > tenth and error > by_relative
    is_closer = (closer_left > 0 or is_bunched) and is_unclear and error <= request.absolute
    allowed = max(if is_closer { tenth } else { request.absolute }, by_relative)
    budget = request.budget - evaluations
    spendable = if is_closer { min(budget, closer_left) } else { budget }
    if split_worst(edit parts, edit tails, allowed, budget, spendable, searched, is_unclear)
        is some(reason) {
      is_met = is_closer and parts.all(part => part.error.is_finite())
      ending = if is_met and reason is :limited_by_rounding { :converged } else { reason }
      break
    }

    goal = Goal { absolute: allowed / F64(parts.size), relative: 0.0, least_steps: 16 }
  }

  if request.to < request.from {
    for edit part in parts { part.area = -part.area }
  }

  area = total(parts, part => part.area)
  Answer { ending, area, error: total(parts, part => part.error), evaluations, parts }
}

fn total(parts: [Part], value: fn(Part) -> F64) -> F64 {
  var sum = 0.0
  for part in parts { sum += value(part) }
  sum
}

// Splits the worst parts or adds strides, as far as `spendable` goes, or else returns the reason to
// stop. A search is given up once there are `searched` parts. While the answer `is_unclear`, a part
// that has an error and can't be split is left with an infinite one.
fn split_worst(
  edit parts: List<Part>,
  edit tails: [Tail],
  allowed: F64,
  budget: Int,
  spendable: Int,
  searched: Int,
  is_unclear: Bool,
) -> Ending? {
  unknown = tails.filter(tail => tail.need is :strides and not rest(parts, tail).error.is_finite())
  if unknown.any(tail => rest(parts, tail).is_spent) { return :limited_by_rounding }
  error = total(parts, part => part.error)
  if error.is_nan() or not total(parts, part => part.area).is_finite() { return :not_finite }
  if error == F64.infinity() {
    is_hopeless = parts.any(part => part.is_spent and part.error == error)
    if is_hopeless or allowed == error { return :limited_by_rounding }
  }

  if unknown.size > 0 {
    if budget < 34 { return :out_of_budget }
    add_strides(
      edit parts,
      edit tails[if unknown[0].sign == tails[0].sign { 0 } else { 1 }],
      spendable,
    )
    return none
  }

  is_blank = parts.size > 0 and parts.all(part => part.area == 0.0 and part.error == 0.0)
  is_searching = error == 0.0 and total(parts, part => part.area) == 0.0 and parts.size < searched
  if_met: Ending = if is_blank { :nothing_found } else { :converged }
  if error <= allowed and not is_searching { return if_met }
  loop {
    var open = parts.filter(part => not part.is_spent)
    if is_searching and open.is_empty() { return if_met }
    if is_searching and budget < 34 {
      return if is_blank { :out_of_budget } else { :converged }
    }

    spent = total(parts, part => if part.is_spent { part.error } else { 0.0 })
    if open.is_empty() { return :limited_by_rounding }
    if not is_searching and spent >= allowed and total(open, part => part.error) <= spent {
      return :limited_by_rounding
    }

    if budget < 34 { return :out_of_budget }

    room = if spent < allowed { allowed - spent } else { spent }
    (fair_share, open_error) = (room / F64(open.size), total(open, part => part.error))
    if tails.size > 0 {
      open.retain(part => part.from.is_finite() and part.to.is_finite())
    }

    worst = open.map(part => part.error).max() else 0.0
    var least = min(worst, max(fair_share, worst / 64.0))
    var quota = max(spendable / 130, 1), from = -F64.infinity(), to = F64.infinity()
    if tails.size > 0 { (from, to) = (-F64.max_value(), F64.max_value()) }

    // A rest is never split. If it has a quarter of the open error, its tail gets more strides, or
    // else its last 58 are split.
    rests =
      tails.map(tail => if rest(parts, tail).is_spent { -1.0 } else { rest(parts, tail).error })
    if rests.max() is some(largest) and largest > 0.0 and largest >= open_error / 4.0 {
      edit tail = tails[if rests[0] == largest { 0 } else { 1 }]
      if tail.need is :strides {
        add_strides(edit parts, edit tail, spendable)
        return none
      }

      (near, far) = (tail.x_at(tail.strides.size - 58), tail.x_at(tail.strides.size))
      (from, to) = (min(near, far), max(near, far))
      open.retain(part => from <= part.from and part.to <= to)
      least = (open.map(part => part.error).max() else panic("the strides are all spent")) / 64.0
    }

    if open.size > quota {
      least = max(least, open.sorted_by(part => -part.error)[quota - 1].error)
    }

    var after = List<Part>()
    for part in parts {
      if part.is_spent or part.error < least or quota == 0 or part.from < from or part.to > to {
        after.push(part)
      } else {
        error_left = if is_unclear and part.error > 0.0 { F64.infinity() } else { part.error }
        after.append(halves(part) else [Part { ..part, error: error_left, is_spent: true }])
        quota -= 1
      }
    }

    has_split = after.size > parts.size
    parts = after

    // A part that's now spent may change a rest's estimate.
    if has_split or tails.size > 0 { return none }
  }
}

fn swinging_tails(parts: [Part], period: F64, scale: F64) -> List<Tail> {
  if period == F64.infinity() { return [] }
  parts.filter(part => part.kind is :from_infinity | :to_infinity).map(part => {
    (sign, start) = if part.kind is :to_infinity { (1.0, part.from) } else { (-1.0, -part.to) }
    Tail { sign, start, width: 0.375 * period, scale }
  })
}

// Where its first `count` strides end.
fn Tail.x_at(self, count: Int) -> F64 { @sign * (@start + @width * F64(count)) }

fn can_stride(from: F64, width: F64) -> Bool { with_room(from, from + width, :closed) is not none }

fn Tail.can_add(self, count: Int) -> Bool {
  can_stride(@sign * @x_at(count), @width) and @x_at(count + 1).abs() <= 1e300
}

// The place of the part that's this far in from a tail's rest.
fn place(parts: [Part], tail: Tail, inward: Int) -> Int {
  if tail.sign > 0.0 { parts.size - 1 - inward } else { inward }
}

fn rest(parts: [Part], tail: Tail) -> Part { parts[place(parts, tail, 0)] }

// A tail starts with 64 strides, and then grows by a quarter at a time.
fn add_strides(edit parts: List<Part>, edit tail: Tail, spendable: Int) {
  count = tail.strides.size
  wanted = min(if count < 64 { 64 - count } else { count / 4 }, max(spendable / 17, 1))
  var added = List<Part>(), last = rest(parts, tail)
  while added.size < wanted and tail.can_add(count + added.size) {
    x = tail.x_at(count + added.size + 1)
    if tail.sign > 0.0 {
      added.push(Part { from: last.from, to: x, kind: :closed })
      last.from = x
    } else {
      added.push(Part { from: x, to: last.to, kind: :closed })
      last.to = x
    }
  }

  tail.fresh = added.size
  added.push(last)
  if tail.sign > 0.0 {
    _ = parts.pop()
    parts.append(added)
  } else {
    _ = parts.remove(0)
    added.reverse()
    added.append(parts.take())
    parts = added
  }
}

fn estimate_rests(edit parts: [Part], edit tails: [Tail]) {
  for edit tail in tails {
    for inward in reverse 1..=tail.fresh {
      part = parts[place(parts, tail, inward)]
      tail.strides.push(Stride { low: part.low, high: part.high })
    }

    tail.fresh = 0
    count = tail.strides.size
    var strides = tail.strides.reversed(), inward = 1
    for i, edit stride in strides {
      loop {
        part = parts[place(parts, tail, inward)]
        inward += 1
        stride.area += part.area
        stride.error += part.error
        if part.is_spent { stride.spent_error += part.error }
        if tail.x_at(count - 1 - i) == if tail.sign > 0.0 { part.from } else { part.to } { break }
      }
    }

    found = if parts.all(part => part.area.is_finite()) {
      plain_tails.estimate(strides, (tail.sign * tail.x_at(count) + tail.scale) / tail.width)
    } else {
      plain_tails.no_estimate
    }

    tail.need = found.need
    edit last = parts[place(parts, tail, 0)]
    (last.area, last.error, last.is_measured) = (found.area, found.error, true)
    is_stuck = not tail.can_add(count) or not tail.can_add(63)
    last.is_spent = found.need is :nothing or (found.need is :strides and is_stuck)
  }
}

fn first_parts(request: Request) -> List<Part> {
  low = min(request.from, request.to)
  high = max(request.from, request.to)
  var cuts = [low] + request.breaks.filter(x => low < x < high).sorted_by(x => x) + [high]
  cuts.dedup()
  is_endless = not (high - low).is_finite()
  if low < high and request.breaks.is_empty() and not is_endless {
    return [Part { from: low, to: high, kind: :open_both }]
  }

  (period, scale) = (request.period, scale_of(request))
  var parts = List<Part>()
  for i in 1..cuts.size {
    (from, to) = (cuts[i - 1], cuts[i])
    if from < -1e-300 and to > 1e-300 and is_endless {
      parts.append(edges(from, 0.0, period, scale) + edges(0.0, to, period, scale))
    } else {
      parts.append(edges(from, to, period, scale))
    }
  }

  is_limit_marked =
    request.breaks.any(x => (x - low).abs() <= 1024.0 * scale or (x - high).abs() <= 1024.0 * scale)
  var narrow = List<Part>()
  for i, part in parts {
    var widest = F64.infinity()
    if part.kind is :open_low(_) and i > 0 { widest = 1024.0 * width_of(parts[i - 1]) }
    if part.kind is :open_high(_) and i + 1 < parts.size {
      widest = 1024.0 * width_of(parts[i + 1])
    }

    for x in request.breaks {
      if part.from == low and part.kind is :open_low(_) and x < low {
        widest = min(widest, 1024.0 * (low - x))
      }

      if part.to == high and part.kind is :open_high(_) and x > high {
        widest = min(widest, 1024.0 * (x - high))
      }
    }

    if is_endless { widest = min(widest, max(1024.0 * scale, magnitude(part))) }
    is_at_limit = (part.kind is :open_low(_) and part.from == low)
      or (part.kind is :open_high(_) and part.to == high)
    may_peak = is_endless and (is_limit_marked or not is_at_limit)
    for each in narrowed(part, widest) {
      if may_peak { narrow.append(closed_in(each, scale)) } else { narrow.push(each) }
    }
  }

  narrow
}

fn width_of(part: Part) -> F64 { part.to - part.from }

// Splits a part again and again, until the one with its open end is no wider than `widest`.
fn narrowed(take part: Part, widest: F64) -> List<Part> {
  var below = List<Part>(), above = List<Part>()
  while part.kind is :open_low(_) | :open_high(_) and width_of(part) > widest {
    two = halves(part) else break
    if part.kind is :open_low(_) {
      above.insert(0, two[1])
      part = two[0]
    } else {
      below.push(two[0])
      part = two[1]
    }
  }

  below + [part] + above
}

// Cuts slivers off a part's open ends, until its finest points would come within about a 4,000th
// of a scale of them, or a few floats. An end that's over 1e18 scales from 0 is left as it is.
fn closed_in(take part: Part, scale: F64) -> List<Part> {
  if part.kind is :closed | :to_infinity | :from_infinity or magnitude(part) > 1e18 * scale {
    return [part]
  }

  gap = max(max(scale / 4096.0, 1e-300), 2.5 * F64.epsilon() * magnitude(part))
  sliver = gap / if part.kind is :open_both { us[1] } else { us[1] * us[1] }
  var below = List<Part>(), above = List<Part>()
  while width_of(part) > 3.0 * sliver {
    Part { from, to, .. } = part
    if part.kind is :open_both {
      return [
        Part { ..part, to: from + sliver },
        Part { from: from + sliver, to: to - sliver, kind: :closed },
        Part { ..part, from: to - sliver },
      ]
    }

    kept = max(sliver, width_of(part) / 256.0)
    if part.kind is :open_low(_) {
      above.insert(0, Part { from: from + kept, to, kind: :closed })
      part = Part { from, to: from + kept, kind: :open_low(2) }
    } else {
      below.push(Part { from, to: to - kept, kind: :closed })
      part = Part { from: to - kept, to, kind: :open_high(2) }
    }
  }

  below + [part] + above
}

// The parts from `end` to the infinity that has this sign, before a tail has any strides.
fn lead_in(end: F64, sign: F64, stride: F64, scale: F64) -> List<Part> {
  start = sign * end
  var cuts: List<F64> = [end]
  if can_stride(start, stride) {
    var reach = max(min(4.0 * scale, stride), 2e-9 * start)
    loop {
      cuts.push(sign * (start + reach))
      if reach >= stride or start + reach > 1e300 { break }
      reach *= 4.0
    }
  }

  cuts.push(sign * F64.infinity())
  (first, last): (Kind, Kind) = if sign > 0.0 {
    (:open_low(2), :to_infinity)
  } else {
    (:open_high(2), :from_infinity)
  }

  outward = List.filled_by(cuts.size - 1, i => Part {
    from: min(cuts[i], cuts[i + 1]),
    to: max(cuts[i], cuts[i + 1]),
    kind: if i + 2 == cuts.size { last } else if i == 0 { first } else { :closed },
  })

  if sign > 0.0 { outward } else { outward.reversed() }
}

fn edges(from: F64, to: F64, period: F64, scale: F64) -> List<Part> {
  if period < F64.infinity() {
    if to == F64.infinity() { return lead_in(from, 1.0, 0.375 * period, scale) }
    if from == -F64.infinity() { return lead_in(to, -1.0, 0.375 * period, scale) }
  }

  if to == F64.infinity() {
    cut = from + (4.0 * scale + from / 16.0)
    return [Part { from, to: cut, kind: :open_low(2) }, Part { from: cut, to, kind: :to_infinity }]
  }

  if from == -F64.infinity() {
    cut = to - (4.0 * scale - to / 16.0)
    return [
      Part { from, to: cut, kind: :from_infinity },
      Part { from: cut, to, kind: :open_high(2) },
    ]
  }

  whole = Part { from, to, kind: :open_both }
  halves(whole) else [whole]
}

fn halves(part: Part) -> List<Part>? {
  (low, high): (Kind, Kind) = match part.kind {
    :open_both => (:open_low(2), :open_high(2))
    :closed => (:closed, :closed)
    :open_low(_) => (:open_low(4), :closed)
    :open_high(_) => (:closed, :open_high(4))
    :to_infinity => (:closed, :to_infinity)
    :from_infinity => (:from_infinity, :closed)
  }

  // If a quarter of it couldn't stay crowded, only a 1,024th is cut off its open end.
  nearest = width_of(part) * (us[1] * us[1])
  is_last = part.kind is :open_low(2) | :open_high(2)
    and room_needed(part) <= nearest < 4.0 * room_needed(part)
  middle = x_at(part, if is_last { 1.0 / 32.0 } else { 0.5 })
  if not part.from < middle < part.to { return none }
  share = part.evaluations / 2
  [
    Part { ..try with_room(part.from, middle, low), evaluations: share },
    Part { ..try with_room(middle, part.to, high), evaluations: part.evaluations - share },
  ]
}

// A part of this kind, or of a less crowded one if its points wouldn't be clear of its ends.
fn with_room(from: F64, to: F64, take kind: Kind) -> Part? {
  loop {
    part = Part { from, to, kind }
    has_room = if kind is :to_infinity | :from_infinity {
      magnitude(part) <= 1e300
    } else {
      (to - from) * position(kind, us[1]) >= room_needed(part)
    }

    if has_room { return part }
    kind = match kind {
      :open_low(4) => :open_low(2)
      :open_high(4) => :open_high(2)
      :open_low(_) | :open_high(_) => :open_both
      else => return none
    }
  }
}

fn room_needed(part: Part) -> F64 {
  floor = if part.kind is :open_low(2) | :open_high(2) { 1e-304 } else { 1e-300 }
  max(2.0 * F64.epsilon() * magnitude(part), floor)
}

fn magnitude(part: Part) -> F64 {
  match part.kind {
    :open_both | :closed => max(part.from.abs(), part.to.abs())
    :open_low(_) | :to_infinity => part.from.abs()
    :open_high(_) | :from_infinity => part.to.abs()
  }
}

fn position(kind: Kind, u: F64) -> F64 {
  match kind {
    :open_both | :closed => u
    :open_low(2) | :open_high(2) => u * u
    :open_low(_) | :open_high(_) => (u * u) * (u * u)
    :to_infinity | :from_infinity => 1.0 / (u * u)
  }
}

fn slope(kind: Kind, u: F64) -> F64 {
  match kind {
    :open_both | :closed => 1.0
    :open_low(2) | :open_high(2) => 2.0 * u
    :open_low(_) | :open_high(_) => 4.0 * u * u * u
    :to_infinity | :from_infinity => 2.0 / (u * u * u)
  }
}

fn x_at(part: Part, u: F64) -> F64 {
  match part.kind {
    :open_both | :closed | :open_low(_) =>
      part.from + (part.to - part.from) * position(part.kind, u)
    :open_high(_) => part.to - (part.to - part.from) * position(part.kind, u)
    :to_infinity => part.from * position(part.kind, u)
    :from_infinity => part.to * position(part.kind, u)
  }
}

// Point j is at the angle j * pi / 64.
fn angle(j: Int) -> F64 { pi * F64(j) / 64.0 }

const us: List<F64> = List.filled_by(65, j => (angle(j) / 2.0).sin().powi(2))

const cosines: List<List<F64>> =
  List.filled_by(4, m => List.filled_by(65, j => (F64(m) * angle(j)).cos()))

const weights: List<List<F64>> = List.filled_by(3, i => List.filled_by(65, j => weight(16 << i, j)))

// Fejér's second rule, with this many steps.
fn weight(steps: Int, j: Int) -> F64 {
  if j == 0 or j == 64 or j % (64 / steps) != 0 { return 0.0 }
  var sum = 0.0
  for k in 1..steps by 2 { sum += (F64(k) * angle(j)).sin() / F64(k) }
  2.0 * angle(j).sin() * sum / F64(steps)
}

// A part with both ends open is also sampled at these two places. Each is compared with the
// polynomial through the other points, as a part of null rule 1 or 3.
const probes = [0.2725, 0.6113]

fn checks_probe(kind: Kind, rule: Int) -> Bool { kind is :open_both and rule is 1 | 3 }

fn pull(probe: Int, u: F64) -> F64 { 0.03125 * (4.0 * u * (1.0 - u)) / (probes[probe] - u) }

const pulls: List<List<F64>> = List.filled_by(2, probe => us.map(u => pull(probe, u)))

fn net_pull(probe: Int, steps: Int) -> F64 {
  var sum = 0.0
  for k in 1..steps {
    sum += pulls[probe][k * 64 / steps] * if k % 2 == 1 { 1.0 } else { -1.0 }
  }

  sum
}

const net_pulls: List<List<F64>> =
  List.filled_by(2, m => List.filled_by(4, i => net_pull(m, 8 << i)))

data Goal { absolute: F64, relative: F64, least_steps: Int }

// Halves the part's step until there's a reason to stop, and returns how many points that took.
fn measure(edit part: Part, goal: Goal, most_steps: Int, scale: F64, f: fn(F64) -> F64) -> Int {
  kind = part.kind
  width = if kind is :to_infinity | :from_infinity { magnitude(part) } else { part.to - part.from }
  var areas = [0.0; 3], older = [0.0; 4], lowest = F64.infinity(), highest = -F64.infinity()
  var points = 0, last_truncation = F64.infinity()
  var heights = [0.0; 65], last_stride = 0
  var probed = List<F64>()
  if kind is :open_both { probed = probes.map(u => f(x_at(part, u))) }
  for y in probed {
    points += 1
    (lowest, highest) = (min(lowest, y), max(highest, y))
    if not y.is_finite() { (areas, older) = ([F64.nan(); 3], [F64.nan(); 4]) }
  }

  for level, steps in [8, 16, 32, 64] {
    stride = 64 / steps
    var added = [0.0; 4]
    for j in 0..=64 by stride {
      is_old = steps > 8 and j % (2 * stride) == 0
      if is_old or (j == 0 and kind is not :closed) or (j == 64 and kind is :open_both) { continue }
      u = us[j]
      y = f(x_at(part, u))
      heights[j] = y
      points += 1
      (lowest, highest) = (min(lowest, y), max(highest, y))
      taper = if kind is :open_both {
        4.0 * u * (1.0 - u)
      } else if kind is :closed {
        1.0
      } else {
        u
      }

      size = taper * slope(kind, u) * if j == 0 or j == 64 { 0.5 } else { 1.0 }
      for i in 0..3 { areas[i] += weights[i][j] * slope(kind, u) * y }
      for m in 0..4 {
        added[m] += (
          size * cosines[m][j] + if checks_probe(kind, m) { pulls[m / 2][j] } else { 0.0 }
        ) * y
      }
    }

    var unresolved = 0.0
    for m in 0..4 {
      at_probe = if checks_probe(kind, m) { net_pulls[m / 2][level] * probed[m / 2] } else { 0.0 }
      unresolved += (older[m] - added[m] + at_probe).abs()
      older[m] += added[m]
    }

    if steps == 8 { continue }
    last_stride = stride
    unresolved += min(highest - lowest, 1.6e-322)  // The products above may have underflowed.
    truncation = unresolved * (if kind is :closed { 6.0 / F64(steps) } else { 2.0 }) * width
    part.area = areas[level - 1] * width
    rounding =
      F64.epsilon() * part.area.abs() + F64.epsilon() * magnitude(part) * (highest - lowest)
    part.error = truncation + 2.0 * rounding
    part.is_spent = truncation < 16.0 * rounding

    is_good = part.error <= max(goal.absolute, goal.relative * part.area.abs())
    is_stubborn = truncation * 8.0 > last_truncation
    if steps == most_steps or not part.error.is_finite() { break }
    if steps >= goal.least_steps and (is_good or part.is_spent or is_stubborn) { break }
    last_truncation = truncation
  }

  if not part.error.is_finite() {
    part.error = F64.nan()
  } else if (kind is not :closed and is_steep(kind, heights, last_stride, 3))
      or (kind is :open_both and is_steep(kind, heights.reversed(), last_stride, 3)) {
    part.error = F64.infinity()
    part.is_spent = kind is :to_infinity | :from_infinity
      and magnitude(part) > 1e50 * scale
      and is_steep(kind, heights, last_stride, 32 / last_stride)
  }

  (part.low, part.high) = (lowest, highest)
  part.is_measured = true
  part.evaluations += points
  points
}

// Whether the `count` newest points at an open end all fade more slowly than x^-1.05 toward
// infinity, or rise faster than x^-0.95 toward another end.
fn is_steep(kind: Kind, heights: [F64], stride: Int, count: Int) -> Bool {
  power = if kind is :to_infinity | :from_infinity { -1.05 } else { -0.95 }
  every n in 1..count {
    (i, j) = ((2 * n - 1) * stride, (2 * n + 1) * stride)
    ratio = position(kind, us[i]).pow(power) / position(kind, us[j]).pow(power)
    heights[i].abs() > ratio * heights[j].abs()
  }
}
