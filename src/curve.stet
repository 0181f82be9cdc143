// The shape of a move, in whole numbers. It starts as a jump for each of a shaper's copies, and
// three moving averages make it smooth, by limiting its jerk, its acceleration and its speed.
import ./shaper { Impulse, Shaper }

// A height for each tick, which rises from 0 to `top` and stays there. `max_rise` bounds its speed,
// and `max_bend` its acceleration.
pub type Curve {
  heights: List<i128>,
  pub readonly top: i128,
  pub readonly max_rise: i128,
  pub readonly max_bend: i128,
}
  claim @top >= 1 and @max_rise >= 1 and @max_bend >= 1 and @heights.size >= 1
  claim every tick: Int { 0 <= @height(tick) <= @top }
  claim every tick: Int { 0 <= @rise(tick) <= @max_rise }
  claim every tick: Int { @bend(tick).abs() <= @max_bend }

spec fn height_in(heights: [i128], top: Int, tick: Int) -> Int {
  if tick <= 0 { 0 } else if tick >= heights.size { top } else { heights[tick] }
}

pub spec fn Curve.height(self, tick: Int) -> Int { height_in(@heights, @top, tick) }
pub spec fn Curve.rise(self, tick: Int) -> Int { @height(tick) - @height(tick - 1) }
pub spec fn Curve.bend(self, tick: Int) -> Int { @rise(tick) - @rise(tick - 1) }

// The sum of the `width` heights that end at `tick`.
pub spec fn Curve.window(self, tick: Int, width: Int) -> Int {
  if width <= 0 { 0 } else { @window(tick, width - 1) + @height(tick - width + 1) }
}

// Goes all the way in one tick.
pub fn Curve.jump() -> Curve {
  claim result.top == 1 and result.max_rise == 1 and result.max_bend == 1
  claim result.duration() == 1

  Curve { heights: [0], top: 1, max_rise: 1, max_bend: 1 }
}

// The weight of the copies that have begun by this tick.
pub spec fn begun(impulses: [Impulse], tick: Int) -> Int {
  impulses.sum(impulse => if impulse.delay < tick { impulse.weight } else { 0 })
}

// Jumps by each copy's weight, in the tick after its delay.
pub fn Curve.stairs(shaper: Shaper) -> Curve {
  claim result.top == shaper.steps
    and result.max_rise == result.top
    and result.max_bend == result.top
  claim result.duration() == shaper.longest_delay + 1
  claim every tick: Int { result.height(tick) == begun(shaper.impulses, tick) }

  var jumps = List.filled(shaper.longest_delay + 1, 0)
  for at, impulse in shaper.impulses {
    invariant every delay, jump in jumps {
      jump == begun(shaper.impulses[..at], delay + 1) - begun(shaper.impulses[..at], delay)
    }

    jumps[impulse.delay] += impulse.weight
  }

  var heights = List<i128>(), height = 0
  for tick, jump in jumps {
    invariant heights.size == tick and height == begun(shaper.impulses, tick)
    invariant every done in 0..tick { heights[done] == begun(shaper.impulses, done) }

    heights.push(height)
    height += jump
  }

  // No weight is negative, so the stairs only rise, and they reach the top with the last copy.
  prove every tick: Int {
    height_in(heights, shaper.steps, tick) == begun(shaper.impulses, tick)
      and 0 <= begun(shaper.impulses, tick - 1) <= begun(shaper.impulses, tick) <= shaper.steps
  } by {
    begun_only_grows(shaper.impulses, shaper.longest_delay, tick)
  }

  Curve { heights, top: shaper.steps, max_rise: shaper.steps, max_bend: shaper.steps }
}

// The tick at which the curve has reached its top.
pub fn Curve.duration(self) -> Size { @heights.size }

pub fn Curve.at(self, tick: Int) -> i128 {
  claim result == @height(tick)

  if tick <= 0 { 0 } else if tick >= @heights.size { @top } else { @heights[tick] }
}

// Returns the moving average over `width` ticks. It isn't divided by `width`, so nothing is
// rounded.
pub fn Curve.smoothed(self, width: Int) -> Curve {
  require width >= 1

  claim every tick: Int { result.height(tick) == @window(tick, width) }
  claim result.top == @top * width
  claim result.duration() == @duration() + width - 1
  claim result.max_rise == min(@top, @max_rise * width)
  claim result.max_bend == min(@max_rise, @max_bend * width)

  var heights: List<i128> = [0], sum: i128 = 0
  proof window_is_smooth(self, 0, width)
  for tick in 1..@duration() + width - 1 {
    invariant heights.size == tick and sum == @window(tick - 1, width)
    invariant every done in 0..tick { heights[done] == @window(done, width) }

    proof window_is_smooth(self, tick, width)

    sum += @at(tick) - @at(tick - width)
    heights.push(sum)
  }

  top = @top * width
  prove every tick: Int { height_in(heights, top, tick) == @window(tick, width) } by {
    window_is_smooth(self, tick, width)
  }

  prove every tick: Int {
    height_in(heights, top, tick) - height_in(heights, top, tick - 1)
      == @height(tick) - @height(tick - width)
  }

  prove every tick: Int {
    0 <= height_in(heights, top, tick) <= top
      and 0 <= @height(tick) - @height(tick - width) <= @max_rise * width
      and (@rise(tick) - @rise(tick - width)).abs() <= @max_bend * width
  }

  Curve {
    heights,
    top,
    max_rise: min(@top, @max_rise * width),
    max_bend: min(@max_rise, @max_bend * width),
  }
}

proof fn window_is_smooth(curve: Curve, tick: Int, width: Int) {
  require width >= 0

  spec here = curve.window(tick, width)
  spec rise = curve.height(tick) - curve.height(tick - width)
  spec bend = curve.rise(tick) - curve.rise(tick - width)
  claim 0 <= here <= curve.top * width
  claim if tick <= 0 { here == 0 }
  claim if tick - width + 1 >= curve.heights.size { here == curve.top * width }
  claim here - curve.window(tick - 1, width) == rise
  claim 0 <= rise <= curve.max_rise * width
  claim bend.abs() <= curve.max_bend * width

  if width > 0 { window_is_smooth(curve, tick, width - 1) }
}

proof fn begun_only_grows(impulses: [Impulse], longest_delay: Int, tick: Int) {
  require every impulse in impulses { impulse.delay <= longest_delay }

  spec weight = impulses.sum(impulse => impulse.weight)
  claim 0 <= begun(impulses, tick - 1) <= begun(impulses, tick) <= weight
  claim if tick <= 0 { begun(impulses, tick) == 0 }
  claim if tick > longest_delay { begun(impulses, tick) == weight }

  if not impulses.is_empty() {
    begun_only_grows(impulses[..impulses.size - 1], longest_delay, tick)
  }
}
