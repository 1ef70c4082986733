// What a course has to do in one day. Each goal is worth a star.
import ./rider { Rider }
import ./run { Run }

pub type Goal = beginners | daredevil | everyone
pub type Verdict = open | met | missed

fn Goal.concerns(self, rider: Rider) -> Bool {
  match self {
    :beginners => rider.role == :beginner
    :daredevil => rider.role == :daredevil
    :everyone => true
  }
}

pub fn Goal.is_spoiled_by(self, run: Run, thrill_wanted: Int) -> Bool {
  is_dull = self == :daredevil and run.thrill < thrill_wanted
  @concerns(run.rider) and (run.outcome != :finished or is_dull)
}

// `ended` has the runs that are over, of a day on which `riders` go down.
pub fn Goal.judge(self, riders: [Rider], ended: [Run], thrill_wanted: Int) -> Verdict {
  if ended.any(run => @is_spoiled_by(run, thrill_wanted)) { return :missed }
  gone = ended.count(run => @concerns(run.rider))
  if gone < riders.count(rider => @concerns(rider)) { :open } else { :met }
}

// The hill is won by a day that suits both the beginners and the daredevil.
pub fn is_won(runs: [Run], thrill_wanted: Int) -> Bool {
  claim result == every run in runs {
    match run.rider.role {
      :beginner => run.outcome == :finished
      :daredevil => run.outcome == :finished and run.thrill >= thrill_wanted
      :regular => true
    }
  }

  is_kept(:beginners, runs, thrill_wanted) and is_kept(:daredevil, runs, thrill_wanted)
}

pub type Stars = Int where 0 <= it <= 3

// The stars for a whole day's runs.
pub fn stars(runs: [Run], thrill_wanted: Int) -> Stars {
  claim (result == 3) == (is_won(runs, thrill_wanted) and runs.all(run => run.outcome == :finished))

  spec are_beginners_down = every run in runs {
    if run.rider.role == :beginner { run.outcome == :finished }
  }

  spec is_daredevil_thrilled = every run in runs {
    if run.rider.role == :daredevil { run.outcome == :finished and run.thrill >= thrill_wanted }
  }

  spec is_everyone_down = every run in runs { run.outcome == :finished }
  claim result
    == star_if(are_beginners_down) + star_if(is_daredevil_thrilled) + star_if(is_everyone_down)

  var earned = 0
  if is_kept(:beginners, runs, thrill_wanted) { earned += 1 }
  if is_kept(:daredevil, runs, thrill_wanted) { earned += 1 }
  if is_kept(:everyone, runs, thrill_wanted) { earned += 1 }
  earned
}

spec fn star_if(is_earned: Bool) -> Int {
  if is_earned { 1 } else { 0 }
}

fn is_kept(goal: Goal, runs: [Run], thrill_wanted: Int) -> Bool {
  not runs.any(run => goal.is_spoiled_by(run, thrill_wanted))
}
