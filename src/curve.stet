// The shape of a move, in whole numbers. It starts as a jump, and each moving average makes it
// smoother: the first limits its speed, the second its acceleration, and the third its jerk.

// A height for each tick, which rises from 0 to `top` and stays there. `max_rise` bounds its speed,
// and `max_bend` its acceleration.
pub type Curve {
  heights: List<Int>,
  pub readonly top: Int,
  pub readonly max_rise: Int,
  pub readonly max_bend: Int,
}
  claim @top >= 1 and @max_rise >= 1 and @max_bend >= 1 and @heights.size >= 1
  claim every tick: Int { 0 <= @height(tick) <= @top }
  claim every tick: Int { 0 <= @rise(tick) <= @max_rise }
  claim every tick: Int { @bend(tick).abs() <= @max_bend }

spec fn height_in(heights: [Int], top: Int, tick: Int) -> Int {
  if tick <= 0 { 0 } else if tick >= heights.size { top } else { heights[tick] }
}

pub spec fn Curve.height(self, tick: Int) -> Int { height_in(@heights, @top, tick) }
pub spec fn Curve.rise(self, tick: Int) -> Int { @height(tick) - @height(tick - 1) }
pub spec fn Curve.bend(self, tick: Int) -> Int { @rise(tick) - @rise(tick - 1) }

// The sum of the `width` heights that end at `tick`.
spec fn Curve.window(self, tick: Int, width: Int) -> Int {
  if width <= 0 { 0 } else { @window(tick, width - 1) + @height(tick - width + 1) }
}

// Goes all the way in one tick.
pub fn Curve.jump() -> Curve {
  claim result.top == 1 and result.max_rise == 1 and result.max_bend == 1
  claim result.duration() == 1

  Curve { heights: [0], top: 1, max_rise: 1, max_bend: 1 }
}

// The tick at which the curve has reached its top.
pub fn Curve.duration(self) -> Size { @heights.size }

pub fn Curve.at(self, tick: Int) -> Int {
  claim result == @height(tick)

  if tick <= 0 { 0 } else if tick >= @heights.size { @top } else { @heights[tick] }
}

// Returns the moving average over `width` ticks. It isn't divided by `width`, so nothing is
// rounded.
pub fn Curve.smoothed(self, width: Int) -> Curve {
  require width >= 1

  claim result.top == @top * width
  claim result.duration() == @duration() + width - 1
  claim result.max_rise == min(@top, @max_rise * width)
  claim result.max_bend == min(@max_rise, @max_bend * width)

  var heights: List<Int> = [0], sum = 0
  proof window_is_smooth(self, 0, width)
  for tick in 1..@duration() + width - 1 {
    invariant heights.size == tick and sum == @window(tick - 1, width)
    invariant every done in 0..tick { heights[done] == @window(done, width) }

    proof window_is_smooth(self, tick, width)

    sum += @at(tick) - @at(tick - width)
    heights.push(sum)
  }

  top = @top * width
  prove every tick: Int { height_in(heights, top, tick) == @window(tick, width) } by {
    window_is_smooth(self, tick, width)
  }

  prove every tick: Int {
    height_in(heights, top, tick) - height_in(heights, top, tick - 1)
      == @height(tick) - @height(tick - width)
  }

  prove every tick: Int {
    0 <= height_in(heights, top, tick) <= top
      and 0 <= @height(tick) - @height(tick - width) <= @max_rise * width
      and (@rise(tick) - @rise(tick - width)).abs() <= @max_bend * width
  }

  Curve {
    heights,
    top,
    max_rise: min(@top, @max_rise * width),
    max_bend: min(@max_rise, @max_bend * width),
  }
}

proof fn window_is_smooth(curve: Curve, tick: Int, width: Int) {
  require width >= 0

  spec here = curve.window(tick, width)
  spec rise = curve.height(tick) - curve.height(tick - width)
  spec bend = curve.rise(tick) - curve.rise(tick - width)
  claim 0 <= here <= curve.top * width
  claim if tick <= 0 { here == 0 }
  claim if tick - width + 1 >= curve.heights.size { here == curve.top * width }
  claim here - curve.window(tick - 1, width) == rise
  claim 0 <= rise <= curve.max_rise * width
  claim bend.abs() <= curve.max_bend * width

  if width > 0 { window_is_smooth(curve, tick, width - 1) }
}
