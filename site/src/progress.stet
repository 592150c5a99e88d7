// The stars that this browser has earned.
import storage
import ./floors { Floor, floors }
import ./score { Records, Score }

live records = storage.slot("scores", Records {}, area: :unsent)

// Earlier versions of the game saved here, where a killed browser could lose a score. A tab that
// has one of those open still does.
live earlier_records = storage.slot("records", Records {}, on.outside_change: keep_earlier_scores())

pub live stars = floors.map(floor => @records.value.stars(floor.title, floor.par()))

pub fn best_on(floor: Floor) -> Score? { @records.value.best.get(floor.title) }

pub fn enter(floor: Floor, score: Score) {
  @records.change(it => it.enter(floor.title, floor.par(), score))
}

pub fn keep_earlier_scores() {
  for floor in floors {
    if @earlier_records.value.best.get(floor.title) is some(score) { enter(floor, score) }
  }
}

// The game opens at the lowest floor that hasn't been finished.
pub fn first_unfinished() -> Int { @stars.find(0) else 0 }
