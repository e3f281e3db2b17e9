// Common safety signals and Red Sea creatures, for a new book to start from. Boats differ, so they
// arrive as proposals for the head guide to check.
import ../share/gesture { Gesture }
import ../share/signal { Kind, Version }

pub table versions(kind: Kind) -> List<Version> {
  :safety   => safety_signals
  :creature => creature_signals
}

const safety_signals: List<Version> = [
  Version {
    name: "OK",
    gesture: Gesture(:ring, :still, :in_front, :unused),
    tip: "It's a question and its answer, so always signal back.",
  },
  Version {
    name: "Something's wrong",
    gesture: Gesture(:spread, :rock, :in_front, :unused),
    tip: "Then point at the problem.",
  },
  Version {
    name: "Go up",
    gesture: Gesture(:thumb_up, :up, :in_front, :unused),
    tip: "This ends the dive. It never means “good”.",
  },
  Version {
    name: "Go down",
    gesture: Gesture(:thumb_down, :down, :in_front, :unused),
    tip: "Equalize early and often.",
  },
  Version {
    name: "Stop",
    gesture: Gesture(:flat, :still, :in_front, :unused),
    tip: "Stay where you are, and hold your depth.",
  },
  Version {
    name: "Low on air",
    gesture: Gesture(:fist, :still, :chest, :unused),
    tip: "Show it to your guide as soon as you reach your reserve.",
  },
  Version {
    name: "Out of air",
    gesture: Gesture(:flat, :sideways, :throat, :unused),
    tip: "Go to the nearest diver and share their air.",
  },
  Version {
    name: "Ears won't clear",
    gesture: Gesture(:point, :tap, :ear, :unused),
    tip: "Stop descending, and don't force it.",
  },
  Version {
    name: "Danger that way",
    gesture: Gesture(:fist, :still, :side, :unused),
    tip: "Aim your fist at the hazard.",
  },
  Version {
    name: "Turn around",
    gesture: Gesture(:point, :circle, :in_front, :unused),
    tip: "We're heading back.",
  },
]

const creature_signals: List<Version> = [
  Version {
    name: "Reef shark",
    gesture: Gesture(:flat, :still, :forehead, :unused),
    tip: "Your hand is the dorsal fin.",
  },
  Version {
    name: "Oceanic whitetip",
    gesture: Gesture(:flat, :still, :top_of_head, :points),
    tip: "Point at the white tip of the fin.",
  },
  Version {
    name: "Hammerhead",
    gesture: Gesture(:fist, :still, :ear, :mirrors),
    tip: "Your fists are the ends of the hammer.",
  },
  Version {
    name: "Turtle",
    gesture: Gesture(:horns, :circle, :in_front, :on_top),
    tip: "Flippers paddling under a shell.",
  },
  Version {
    name: "Giant moray",
    gesture: Gesture(:beak, :open_close, :in_front, :unused),
    tip: "It's only breathing.",
  },
  Version {
    name: "Crocodilefish",
    gesture: Gesture(:beak, :open_close, :in_front, :beneath),
    tip: "Long jaws, lying on the sand.",
  },
  Version {
    name: "Lionfish",
    gesture: Gesture(:spread, :wiggle, :in_front, :crossed),
    tip: "A fan of spines. Keep your distance.",
  },
  Version {
    name: "Manta ray",
    gesture: Gesture(:flat, :ripple, :side, :mirrors),
    tip: "Slow wingbeats. Look out into the blue.",
  },
  Version {
    name: "Napoleon wrasse",
    gesture: Gesture(:fist, :tap, :forehead, :unused),
    tip: "Knock on the hump.",
  },
  Version {
    name: "Octopus",
    gesture: Gesture(:claw, :wiggle, :mouth, :unused),
    tip: "A beard of arms.",
  },
  Version {
    name: "Spanish dancer",
    gesture: Gesture(:two_fingers, :wiggle, :top_of_head, :unused),
    tip: "The nudibranch's two horns. It comes out after dark.",
  },
  Version {
    name: "Spinner dolphin",
    gesture: Gesture(:hook, :ripple, :in_front, :unused),
    tip: "Leaping through the waves.",
  },
  Version {
    name: "Anemonefish",
    gesture: Gesture(:ring, :tap, :mouth, :unused),
    tip: "A clown's nose.",
  },
  Version {
    name: "Blue-spotted ray",
    gesture: Gesture(:flat, :ripple, :chest, :points),
    tip: "Dot the spots onto its wing.",
  },
]
