// The notices that answer a press which can't be played, or a harvest which can't be opened.
import widgets/toasts

pub table Notice | words: Str {
  too_many       | "Three chores are already waiting."
  bare_ground    | "There's nothing on the ground to scoop."
  no_stones      | "There are no stones in the tray."
  buried_stones  | "No stone is on top yet. Jiggle to bring them up."
  no_basket      | "Both baskets are empty."
  no_room        | "There's no room in the tray."
  nothing_to_bag | "There's nothing in the tray to bag."
  too_dirty      | "The miller takes nothing under 95% pure."
  unreadable     | "The last harvest couldn't be opened."
}

var times_given = Map<Notice, Int>()

// A notice that's already showing starts its time afresh.
pub fn give(notice: Notice) { @times_given.get_or_insert(notice, 0) += 1 }

pub fn clear() { @times_given.clear() }

pub view Notices() {
  <toasts.ToastList/>
  for notice, times in @times_given key notice { <OneToast notice={notice} times={times}/> }
}

// A toast goes when its task is restarted, so there's never a second copy. That's only so for one
// with a button, which style.css hides.
view OneToast(notice: Notice, times: Int) {
  task keep_up {
    restart on times

    _ = await toasts.show_with_button(notice.words, "", duration: 5s)
  }
}
