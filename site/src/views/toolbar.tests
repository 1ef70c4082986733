import random
import test_tabs { role }
import ../helpers { open_game, shape, slide }
import ../rules/volcano { Volcano }

with test_tabs

type Move = widen | start_over | undo | redo | change_volcano | ride

// What a tab's Undo and Redo would bring back on one volcano. A course is told by its first width.
type Widths { earlier: List<Int> = [], later: List<Int> = [] }

fn first_width(volcano: Volcano) -> Int { volcano.first_course().bends[0].width }

test "Undo and Redo keep every step on a volcano, until another tab changes its course" {
  set_time_limit(240s)
  var dice = random.new(each(1, 2, 3, 4))
  tabs = [open_game(), open_game()]
  var showing = [Volcano.ember, Volcano.ember]
  var saved = Volcano.all.map(first_width)
  var steps = List.filled(2, List.filled(3, Widths {}))
  for _ in 0..40 {
    (me, move) = (dice.below(2), Move.all[dice.below(Move.all.size)])
    volcano = copy showing[me]
    (tab, hill) = (tabs[me], Int(volcano))
    was = copy saved[hill]
    edit mine = steps[me][hill]
    match move {
      :widen | :start_over => {
        saved[hill] = if move == :widen { min(was + 1, 14) } else { first_width(volcano) }
        if saved[hill] == was { continue }
        if move == :widen {
          slide(tab, "Width", saved[hill])
        } else {
          tab.click(role(:button, "Start over"))
        }

        mine = Widths { earlier: mine.earlier + [was] }
      }
      :undo => {
        saved[hill] = mine.earlier.pop() else continue
        mine.later.push(was)
        tab.click(role(:button, "Undo"))
      }
      :redo => {
        saved[hill] = mine.later.pop() else continue
        mine.earlier.push(was)
        tab.click(role(:button, "Redo"))
      }
      :change_volcano => {
        showing[me] = if volcano == :ember { :step } else { :ember }
        tab.click(showing[me].title)
      }
      :ride => tab.press("s")
    }

    if saved[hill] != was { steps[1 - me][hill] = Widths {} }
    for i, shown in tabs {
      at = Int(showing[i])
      expect shape(shown)[0] == "{saved[at]} m"
      expect shown.is_disabled(role(:button, "Undo")) == steps[i][at].earlier.is_empty()
      expect shown.is_disabled(role(:button, "Redo")) == steps[i][at].later.is_empty()
    }
  }
}
