// How far the week has got. This is what the browser keeps.
import json { Json }
import ./day { Day }
import ./stall { Stall }

// `passed` has the takings of each morning that has been passed, from Monday on.
pub type Week { pub readonly passed: List<Int> = [], pub readonly best_total: Int = 0 }
  claim @passed.size <= 5

pub Week is Json

pub fn Week.new() -> Week { Week {} }

// The morning to play next. There is none once Friday has been passed.
pub fn Week.today(self) -> Day? {
  claim match result {
    some(day) => Int(day) == @passed.size
    none => @passed.size == 5
  }

  Day.all.get(@passed.size)
}

pub fn Week.total(self) -> Int { @passed.sum() }

// Counts a morning that has ended, if it is the one that the week is waiting for and it reached its
// target. So no morning counts twice, even if two tabs both pass it. Returns whether it counted.
pub fn Week.count(edit self, stall: Stall) -> Bool {
  claim result
    == (stall.queue.mode is :week(day)
      and stall.queue.is_over()
      and Int(day) == (old @passed).size
      and stall.takings() >= day.target)
  claim if result { @passed == old @passed + [stall.takings()] } else { identical(self, old self) }
  claim @best_total
    == if result and @passed.size == 5 {
      max(old @best_total, @passed.sum())
    } else {
      old @best_total
    }

  :week(day) = stall.queue.mode else return false
  if not stall.queue.is_over() or @today() != day or stall.takings() < day.target { return false }
  @passed.push(stall.takings())
  if @today() is none { @best_total = max(@best_total, @total()) }
  true
}

pub fn Week.start_over(edit self) {
  claim @passed.is_empty() and @best_total == old @best_total

  @passed = []
}
