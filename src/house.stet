// What happens around the two of you, by the clock.
import ./clock { Minute }
import ./memory { Duty }
import ./moods { Mood }
import ./needs { Need }

pub type Effect = needs(Need) | turns(Mood) | asks(Duty)

pub data Event { at: Minute, effect: Effect, text: Str? = none }

pub const events: List<Event> = [
  Event {
    at: 20,
    effect: :needs(:tea),
    text: """
      She is gazing at the cup on the windowsill like a dog outside a butcher's. “Would you hold my
      tea for me?”
      """,
  },
  Event {
    at: 45,
    effect: :turns(:giddy),
    text: """
      Downstairs, Pinky Masi starts the song about the groom's family, in which his uncle is a
      pumpkin. Meher knows the rude verse. She sings it into your ear, and gets the giggles.
      """,
  },
  Event {
    at: 70,
    effect: :needs(:nose),
    text: """
      She goes very still, and crosses her eyes. “My nose,” she whispers. “It's started. Scratch it.
      Please. Quickly.”
      """,
  },
  Event { at: 95, effect: :asks(:stay_awake) },
  Event {
    at: 135,
    effect: :needs(:lemon),
    text: """
      “It's drying out. There's lemon and sugar in that saucer. Will you dab some on? They say the
      darker it comes, the more he'll love me, and I'm not leaving that to him.”
      """,
  },
  Event {
    at: 160,
    effect: :turns(:homesick),
    text: """
      Ma comes in for nothing, straightens a towel that was straight, and goes out again. Meher
      watches the door. “She's been doing that since Monday,” she says, and her chin starts to go.
      """,
  },
  Event {
    at: 185,
    effect: :needs(:hair),
    text: """
      A strand of hair has come down over one eye. She blows at it. It comes back. “Could you tuck
      that away before I go mad?”
      """,
  },
  Event {
    at: 220,
    effect: :turns(:prickly),
    text: """
      Bua-ji puts her head in, inspects both hands, and says that her own was much darker by this
      time, but then she was a very lovable girl. The door shuts. Meher breathes through her nose.
      """,
  },
  Event {
    at: 255,
    effect: :needs(:snack),
    text: """
      “There's a box of laddoos under the bed, that Nanaji thinks he's hidden. Feed me one? I've had
      nothing since lunch but advice.”
      """,
  },
  Event {
    at: 285,
    effect: :turns(:homesick),
    text: """
      The drum has stopped. One voice, Guddi Chachi's, begins the old song about the daughters who are
      sparrows in their father's yard. “Oh, not that one,” says Meher, and her eyes fill.
      """,
  },
  Event { at: 300, effect: :asks(:visit) },
  Event {
    at: 320,
    effect: :needs(:shawl),
    text: """
      The cold that comes before dawn has got in under the door. Her teeth are chattering. “Shawl,”
      she says. “On the chair. Would you?”
      """,
  },
  Event {
    at: 350,
    effect: :turns(:giddy),
    text: """
      A slow, regular booming starts up below. You go and look. Pinky Masi has fallen asleep on the
      drum, and is snoring into it. When you report this, Meher laughs until no sound comes out.
      """,
  },
  Event {
    at: 370,
    effect: :needs(:nose),
    text: """
      The window has turned grey, and the parrots are up. “You won't believe this,” she says, “but
      it's my nose again.”
      """,
  },
  Event { at: 395, effect: :asks(:no_hints) },
]

// The events after one time, up to and including another.
pub fn events_between(from: Minute, until: Minute) -> List<Event> {
  events.filter(event => from < event.at <= until)
}

// Whether she comes to need this after one time, up to and including another.
pub spec fn brings(need: Need, from: Minute, until: Minute) -> Bool {
  any event in events { from < event.at <= until and event.effect == :needs(need) }
}
