// The three puzzles. Each has a hill, a thrill to reach, and a course to start from.
import json { Json }
import ./course { Course, laid_out }
import ./hill { Hill }

pub table Volcano | title: Str     | thrill_wanted: Int {
  ember           | "Little Ember" | 70
  step            | "Giant's Step" | 100
  smoky           | "Old Smoky"    | 130
}

pub Volcano is Json

pub fn Volcano.hill(self) -> Hill {
  match self {
    :ember => hill.little_ember
    :step => hill.giants_step
    :smoky => hill.old_smoky
  }
}

// Each of these is nearly right, and goes wrong in a way that shows what its hill is about.
pub fn Volcano.first_course(self) -> Course {
  match self {
    :ember => laid_out([(11, 44, 8, 24), (-15, 72, 8, 18), (19, 102, 7, 6), (-12, 130, 7, 6)])
    :step => laid_out([(19, 52, 9, 25), (-17, 86, 8, 15), (26, 124, 8, 15)])
    :smoky => laid_out([(20, 58, 9, 25), (-14, 90, 8, 20), (20, 128, 8, 15)])
  }
}
