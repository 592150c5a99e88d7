// The stars that this browser has earned.
import storage
import ./floors { Floor, floors }
import ./score { Records, Score }

live records = storage.slot("records", Records {})

pub live stars = floors.map(floor => @records.value.stars(floor.title, floor.par()))

pub fn best_on(floor: Floor) -> Score? { @records.value.best.get(floor.title) }

pub fn enter(floor: Floor, score: Score) {
  @records.change(it => it.enter(floor.title, floor.par(), score))
}

// The game opens at the lowest floor that hasn't been finished.
pub fn first_unfinished() -> Int { @stars.find(0) else 0 }
