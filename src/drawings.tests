// How the screens draw a gesture.
import test_tabs { BrowserTab, css }
import server/scenarios
import ../share/gesture { Gesture, SecondHand }
import ./boat { head_guide, propose, put_in_use }
import ./main { play }

with scenarios, test_tabs

// In a drawing, whatever comes later is painted on top.
test "a flat hand on top doesn't hide the raised finger" {
  play(() => {
    head = head_guide()
    _ = put_in_use(head, "Garden eel", Gesture(:point, :still, :in_front, :on_top))
    tab = head.open_tab("/")
    expect tab.count(css(".second-hand ~ .first-hand")) == 1
  })
}

test "nothing but the movement's mark is ever painted after the signing hand" {
  play(() => {
    tab = head_guide().open_tab("/propose")
    for second_hand in SecondHand.all {
      tab.click(second_hand.label)
      expect tab.count(css(".first-hand + :last-child > .motion")) == 2  // by day and at night
    }
  })
}

// Whether the signing hand in `drawing` leaves its resting place once the Tab key reaches
// `control`.
fn moves_by_keyboard(tab: BrowserTab, control: Str, drawing: Str) -> Bool {
  hand = css("{drawing} .first-hand > g")
  resting = tab.bounding_box(hand).width
  tab.press_in(control, "shift+tab")
  tab.press("tab")
  expect tab.is_focused(control)
  any _ in 0..5 { (tab.bounding_box(hand).width - resting).abs() > 0.1 }
}

const rocking = Gesture(:point, :rock, :chest, :unused)

test "a signal in the book acts out its movement for someone with only a keyboard" {
  set_time_limit(120s)
  play(() => {
    head = head_guide()
    _ = put_in_use(head, "Garden eel", rocking)
    expect moves_by_keyboard(head.open_tab("/"), css(".signal-card a"), ".signal-card")
  })
}

test "a keyboard plays a movement wherever signals are compared, reviewed or made" {
  set_time_limit(120s)
  play(() => {
    head = head_guide()
    ids = ["Garden eel", "Pipefish"].map(name => put_in_use(head, name, rocking))
    _ = propose(head, "Seahorse", rocking)
    screens: List<(Text, Text, Text)> = [
      ("/look-alikes", ".signal-card:first-child a", ".signal-card:first-child"),
      ("/review", ".proposal h3 a", ".day-and-night .by-day"),
      ("/signals/{ids[0]}/edit", "[value=rock]", ".day-and-night .by-day"),
    ]

    (address, control, drawing) = each(screens)
    expect moves_by_keyboard(head.open_tab(address), css(control), drawing)
  })
}
