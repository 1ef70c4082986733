// What's saved between visits.
import json { Json }
import ./course { Course }
import ./goals { Stars, is_won }
import ./run { Run }
import ./volcano { Volcano }

// `thrill` is the daredevil's best on a day that won the hill.
pub data Best is Json { stars: Stars = 0, thrill: Int = 0 }

pub data Progress is Json {
  last_visited: Volcano = :ember,
  courses: Map<Volcano, Course> = Map(),
  bests: Map<Volcano, Best> = Map(),
}

pub fn Progress.course_on(self, volcano: Volcano) -> Course {
  @courses.get(volcano) else volcano.first_course()
}

pub fn Progress.best_on(self, volcano: Volcano) -> Best { @bests.get(volcano) else Best {} }

pub fn Progress.award(edit self, volcano: Volcano, earned: Best) {
  claim @best_on(volcano).stars == max(old @best_on(volcano).stars, earned.stars)
  claim @best_on(volcano).thrill == max(old @best_on(volcano).thrill, earned.thrill)
  claim every other: Volcano { other == volcano or @best_on(other) == old @best_on(other) }
  claim identical(self, Progress { ..old self, bests: @bests })

  best = @best_on(volcano)
  @bests[volcano] = Best {
    stars: max(best.stars, earned.stars),
    thrill: max(best.thrill, earned.thrill),
  }
}

pub fn earned_by(runs: [Run], volcano: Volcano) -> Best {
  claim result.stars == goals.stars(runs, volcano.thrill_wanted)

  // Only a day that wins the hill sets a record, and the record is the daredevil's own thrill.
  claim if is_won(runs, volcano.thrill_wanted)
      and any run in runs { run.rider.role == :daredevil } {
    result.thrill >= volcano.thrill_wanted
      and any run in runs { run.rider.role == :daredevil and run.thrill == result.thrill }
  } else {
    result.thrill == 0
  }

  thrill = runs.first_where(run => run.rider.role == :daredevil)?.thrill else 0
  Best {
    stars: goals.stars(runs, volcano.thrill_wanted),
    thrill: if is_won(runs, volcano.thrill_wanted) { thrill } else { 0 },
  }
}
