// Invented inscriptions to practice on.
import ./notation
import ./passage { Passage }
import ./spans { Preset }

pub data Exercise { title: Str, signs: Str, span: Preset, story: Str }

pub const exercises: [Exercise] = [
  Exercise {
    title: "the Heron Stela",
    signs: "9.14.?.?.? 9 Kimi 19 Xul",
    span: :classic,
    story: "Rain has taken three places of the Long Count. The rest is enough.",
  },
  Exercise {
    title: "the Fallen Lintel",
    signs: "?.?.?.?.? 6 Eb 10 Mak",
    span: :classic,
    story: "Only the Calendar Round is left, but the style is Late Classic: press s.",
  },
  Exercise {
    title: "the Altar of Worn Dots",
    signs: "9.11-13.16-19.?.? 11-13 Manik'/Lamat ? Ch'en/Yax/Sak",
    span: :late_classic,
    story: "The bars are clear, but dots can't be told from the fillers beside them.",
  },
  Exercise {
    title: "a Hasty Field Drawing",
    signs: "9.17.12.6.14 8 Ix 8 Sotz'",
    span: :classic,
    story: "It was copied by torchlight. Find the slip, and press e to mend it.",
  },
  Exercise {
    title: "the Tablet of First Dawn",
    signs: "12.17.?.9.3 8 Ak'bal 1 Sek",
    span: :creation_to_2012,
    story: "Every sign is read rightly, but it tells of a time before this world.",
  },
  Exercise {
    title: "the Jaguar Stair",
    signs: "?.?.?.?.? 10 Muluk 2 Sotz', +1.?.6.4, ?.?.?.?.? ? Ben ? Sotz', +10.8.7, ?.?.0.0.0 ? ? ? ?",
    span: :classic,
    story: "No date here can be read alone. Press 2 and 3 for the others, and v for all.",
  },
]

pub fn Exercise.text(self) -> Passage {
  notation.parse_text(@signs) catch mistake { panic("{@title}: {mistake.message()}") }
}
