// What both the server and the page know of a signal.
import fields
import ./gesture { Gesture, Movement, Place, Shape }
import ./likeness { Light }

pub type Kind = safety | creature

// A form shows the message that follows each `where`.
pub type SignalName = Text
  where not it.is_blank() and it.char_count() <= 40, "Enter a name of up to 40 characters."

pub type Tip = Text where it.char_count() <= 200, "Keep the tip to 200 characters."

// How a creature is signed after dark, when the second hand holds a torch.
pub data NightForm { shape: Shape, movement: Movement, place: Place, tip: Tip }

pub fn NightForm.gesture(self) -> Gesture { Gesture(@shape, @movement, @place, :unused) }

// One version of a signal. This is what a guide proposes, and what the head guide approves.
pub data Version { name: SignalName, gesture: Gesture, tip: Tip, night: NightForm? = none }

// The two gestures that a signal can have. This isn't a Light: a signal with no night form uses its
// day gesture at night too.
pub type Form = day_gesture | night_form

// The light that this form is written for.
pub table Form.light(self) -> Light {
  :day_gesture => :day
  :night_form  => :night
}

// The night form, if that's what is used in this light.
pub fn Version.night_form_in(self, light: Light) -> read NightForm? {
  if light == :night { @night } else { none }
}

// What divers sign in this light. Whatever draws a signal or compares two goes by this.
pub fn Version.gesture_in(self, light: Light) -> Gesture {
  claim if light == :night and @night is some(form) {
    result == Gesture {
      shape: form.shape,
      movement: form.movement,
      place: form.place,
      second_hand: :unused,
    }
  } else {
    result == @gesture
  }

  @night_form_in(light)?.gesture() else @gesture
}

// The day's tip describes the day's gesture, so it never stands in for a night form's.
pub fn Version.tip_in(self, light: Light) -> Str {
  claim if light == :night and @night is some(form) { result == form.tip } else { result == @tip }

  if @night_form_in(light) is some(form) { form.tip } else { @tip }
}

// A version as it's shown, with the id and the kind of its signal.
pub data Card { key id: Text, kind: Kind, version: Version }

pub Card is fields.Fields

pub type Standing = never_approved | in_use(Version) | retired(Version)

pub fn Standing.last_in_use(self) -> read Version? {
  if self is :in_use(version) | :retired(version) { version } else { none }
}

pub type Reason = Text
  where not it.is_blank() and it.char_count() <= 300, "Give a reason, in up to 300 characters."

// Names a signal as it was at one time.
pub data Stamp { id: Text, revision: Int }

// A signal as a page showed it. A decision carries one, and is refused unless it's what's saved.
// The revision alone wouldn't do, since a page from an earlier release may have only some of a
// version.
pub data ShownSignal { stamp: Stamp, version: Version }
