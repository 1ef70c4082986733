// The day's three goals, and a word on how it went.
import icons { Icon }
import ../rules/advice { Advice, Control }
import ../rules/goals { Goal, Verdict, is_won }
import ../rules/nudge { Nudge }
import ../rules/rider { queue }
import ../rules/volcano { Volcano }
import ../state/advising
import ../state/replay
import ../state/workshop

pub view Scoreboard() {
  <section class="panel" aria-label="Goals">
    <ul>
      for goal in Goal.all { <GoalCard goal={goal} verdict={verdict_on(goal)}/> }
    </ul>
    <p class="remark" role="status"><Remark/></p>
  </section>
}

fn verdict_on(goal: Goal) -> Verdict {
  shown = replay.recording else return :open
  if replay.is_outdated { return :open }
  ended = replay.ended.map(position => shown.day.runs[position])
  goal.judge(queue, ended, shown.volcano.thrill_wanted)
}

view GoalCard(goal: Goal, verdict: Verdict) {
  <li class="goal goal-{verdict.name}">
    <Icon name={if verdict == :missed { icons.x } else { icons.star }}/>
    <span>
      match goal {
        :beginners => "Both beginners finish"
        :daredevil => "Bruno finishes with {workshop.volcano.thrill_wanted} thrill"
        :everyone => "Bonus: all ten riders finish"
      }
    </span>
    <span class="sr-only verdict">{verdict.name}</span>
  </li>
}

view Remark() {
  if replay.recording is some(shown) and replay.is_over {
    <Review is_won={is_won(shown.day.runs, shown.volcano.thrill_wanted)}/>
  } else if replay.is_current {
    "Every sled packs its line for the next. The light on the course is what each rider can see ahead."
  } else {
    {briefing(workshop.volcano)}
  }
}

view Review(is_won: Bool) {
  if replay.is_outdated {
    <b>"Before your change: "</b>
  } else if is_won {
    <b class="won">"{workshop.volcano.title} is yours! "</b>
  }

  best = workshop.progress.best_on(workshop.volcano).thrill
  advice = advising.current

  {advice?.text else "A perfect day. Bruno's record here is {best} thrill."}
  if replay.is_current {
    if is_won and Volcano.all.get(Int(workshop.volcano) + 1) is some(next) {
      " "<button class="link" on.click={workshop.visit(next)}>"On to {next.title}"</button>
    } else if advice is some(given) and given.bend is some(bend) {
      " "
      if given.nudge is some(nudge) {
        <TryButton bend={bend} control={given.control} nudge={nudge}/>
      } else {
        <FixButton bend={bend} control={given.control}/>
      }
    }
  }
}

view FixButton(bend: Int, control: Control) {
  <button class="link" on.click={go_to(bend, control)}>
    if control == :handle { "Move bend {bend + 1}" } else { "Fix bend {bend + 1}" }
  </button>
}

// The button goes once it's pressed, so the focus moves on to the control that it changed.
view TryButton(bend: Int, control: Control, nudge: Nudge) {
  fn try_it() {
    workshop.try_nudge(bend, nudge)
    go_to(bend, control)
  }

  <button class="link" on.click={try_it()}>"Try it"</button>
}

// Selects the bend, and takes the focus to one of its controls.
fn go_to(bend: Int, control: Control) {
  workshop.select(bend)
  Window.focus(match control {
    :handle => "bend-{bend}"
    :tilt => "tilt"
    :width => "width"
  })
}

table briefing(volcano: Volcano) -> Str {
  :ember => "Thrill Bruno the daredevil, and still bring two timid beginners down. Send the riders to see what needs fixing."
  :step  => "Pip needs speed to cross the flat terrace, and Bruno has too much. Mind the boulders."
  :smoky => "It's steep, there's lava, and riders can't see a bend in the steam until it's too late to brake."
}
