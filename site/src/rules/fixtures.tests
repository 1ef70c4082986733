// The courses, days and advice that tests share.
import random
import ./advice { Advice, advise_on_fall, advise_on_stall, advise_on_thrill, advise_without_trials }
import ./course { Bend, Course, laid_out }
import ./day { Day, send_down }
import ./finding { examine }
import ./link { read_code }
import ./rider { queue }
import ./track { survey }
import ./volcano { Volcano }

// Where a rider is in the queue, and so in a day's runs and in the page's table.
pub fn position_of(name: Str) -> Size {
  queue.find_where(rider => rider.name == name) else panic("nobody is called {name}")
}

pub const pip = position_of("Pip")
pub const mo = position_of("Mo")
pub const bruno = position_of("Bruno")

// It's written out, since the plain models check the advice against it.
pub const order_of_advice: List<Text> = [
  "Pip", "Mo", "Bruno", "Hana", "Oskar", "Nell", "Dev", "Greta", "Kofi", "Yuki",
]

pub fn course_at(code: Str) -> (Volcano, Course) {
  read_code(code) else panic("the link is damaged")
}

// It has each of these bends that there's room for.
pub fn course_from(bends: [Bend]) -> Course {
  var course = laid_out([])
  for bend in bends { _ = course.add(bend) }
  course
}

// A course that earns three stars.
pub fn solution(volcano: Volcano) -> Course {
  match volcano {
    :ember => laid_out([(11, 44, 8, 30), (-14, 72, 8, 30), (16, 102, 8, 30), (-11, 130, 8, 30)])
    :step => laid_out([(-13, 61, 6, 22), (3, 93, 4, 30), (-26, 136, 4, 37)])
    :smoky => laid_out([(21, 43, 5, 26), (-3, 88, 4, 31), (19, 126, 4, 34)])
  }
}

pub fn day_on(volcano: Volcano, course: Course) -> Day {
  send_down(queue, survey(volcano.hill(), course))
}

pub fn day_at(code: Str) -> Day {
  (volcano, course) = course_at(code)
  day_on(volcano, course)
}

// The day that a new player sees first.
pub fn first_day() -> Day { day_on(:ember, Volcano.ember.first_course()) }

pub fn advice_for(volcano: Volcano, course: Course) -> Advice? {
  match examine(day_on(volcano, course), course, volcano.thrill_wanted) {
    :perfect => none
    :plain(run, track) => advise_without_trials(run, track)
    :fall(fall) => advise_on_fall(fall)
    :stall(stall) => advise_on_stall(stall)
    :shortfall(shortfall) => advise_on_thrill(shortfall)
  }
}

pub fn advice_at(code: Str) -> Advice? {
  (volcano, course) = course_at(code)
  advice_for(volcano, course)
}

pub fn words_for(code: Str) -> Text { advice_at(code)?.text else "nothing" }

// What "Try it" makes of the course.
pub fn taken(advice: Advice, course: Course) -> Course? {
  (try advice.nudge).applied_to(course.bends, try advice.bend)
}

// The rest of the queue only gets advice on a day that wins the hill, which few slaloms do. Steam
// causes few of their spills, too.
pub type Layout = slalom | near_a_win | into_steam

// It has two to five bends.
fn drawn_slalom(edit dice: random.Rng) -> Text {
  (volcano, count) = (Volcano.all[dice.below(3)], 2 + dice.below(4))
  var code = "{volcano.name}", side = 2 * dice.below(2) - 1
  for i in 1..=count {
    side = -side
    (x, y) = (side * (4 + dice.below(20)), 14 + i * 138 / (count + 1) + dice.below(9))
    code.add("_{x}.{y}.{4 + dice.below(11)}.{dice.below(56) - 10}")
  }

  code
}

fn drawn_near_a_win(edit dice: random.Rng) -> Text {
  volcano = Volcano.all[dice.below(3)]
  var code = "{volcano.name}"
  for bend in solution(volcano).bends {
    (x, y) = (bend.x - 2 + dice.below(5), bend.y - 2 + dice.below(5))
    code.add("_{x}.{y}.{bend.width + dice.below(2)}.{bend.tilt - 6 + dice.below(9)}")
  }

  code
}

// Its first bend is narrow, has little tilt, and is in steam or just behind it.
fn drawn_into_steam(edit dice: random.Rng) -> Text {
  (x, y) = (20 + dice.below(9), 54 + dice.below(24))
  "smoky_{x}.{y}.{4 + dice.below(3)}.{dice.below(12) - 4}_-14.92.8.20_20.128.8.15"
}

pub fn drawn_course(layout: Layout, edit dice: random.Rng) -> (Volcano, Course) {
  loop {
    code = match layout {
      :slalom => drawn_slalom(edit dice)
      :near_a_win => drawn_near_a_win(edit dice)
      :into_steam => drawn_into_steam(edit dice)
    }

    if read_code(code) is some(drawn) { return drawn }
  }
}
