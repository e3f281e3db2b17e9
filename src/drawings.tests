// How the screens draw a gesture.
import test_tabs { css }
import server/scenarios
import ../share/gesture { Gesture, SecondHand }
import ./boat { head_guide, put_in_use }
import ./main { play }

with scenarios, test_tabs

// In a drawing, whatever comes later is painted on top.
test "a flat hand on top doesn't hide the raised finger" {
  play(() => {
    head = head_guide()
    _ = put_in_use(head, "Garden eel", Gesture(:point, :still, :in_front, :on_top))
    tab = head.open_tab("/")
    expect tab.count(css(".second-hand ~ .first-hand")) == 1
  })
}

test "nothing but the movement's mark is ever painted after the signing hand" {
  play(() => {
    tab = head_guide().open_tab("/propose")
    for second_hand in SecondHand.all {
      tab.click(second_hand.label)
      expect tab.count(css(".first-hand + :last-child > .motion")) == 2  // by day and at night
    }
  })
}
