// The work limit. It counts steps and not time, so a command always gives the same answer.

pub type Work { pub readonly left: Int } where left >= 0

pub fn Work.new(limit: Int) -> Work {
  require limit >= 0

  Work { left: limit }
}

// Pays for something that costs this many steps, or returns false if the work has run out. The last
// payment may fall short, so that any limit above zero gets something done.
pub fn Work.spend(edit self, steps: Size) -> Bool {
  if @left == 0 { return false }
  @left -= min(steps, @left)
  true
}

// Runs a job on half of the work that's left, so that it can't starve the jobs after it.
pub fn Work.with_half<T>(edit self, job: fn(edit Work) -> T) -> T {
  var half = Work(@left / 2)
  @left -= half.left
  answer = job(edit half)
  @left += half.left
  answer
}
