// How the screens show names that are read from the right.
import test_tabs { BrowserTab, css }
import server/scenarios
import ../share/gesture { Gesture }
import ./boat { brief, dive_at, fin, head_guide, propose_edit, put_in_use }
import ./main { play }

with scenarios, test_tabs

fn are_left_to_right(tab: BrowserTab, selector: Str) -> Bool {
  [first, second] = tab.bounding_boxes(css(selector)) else return false
  first.x < second.x
}

test "two Arabic names stay in the order of the words and the arrow around them" {
  set_time_limit(120s)
  play(() => {
    head = head_guide()
    shark = put_in_use(head, "قرش", fin)
    turtle = put_in_use(head, "سلحفاة", Gesture { ..fin, place: :chest })
    propose_edit(head, shark, "حوت", fin)
    tab = head.open_tab("/review")
    expect are_left_to_right(tab, ".changes del, .changes ins")
    tab.visit("/briefings/{brief(head, dive_at("Reef", [shark, turtle]))}")
    expect are_left_to_right(tab, ".pair-notes b > *")
  })
}
