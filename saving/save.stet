// The contents of a save. Saves that one version writes have to load in every later one, so a
// change to these types needs a new version number, and a reader for each earlier one.
import big { Nat }
import bytes { Bytes }
import ../numbers/fraction { Fraction }
import ../tree/node { Node }
import ./envelope { seal, unseal }
import ./outline { Outline }

const version: u32 = 1

data Contents is Bytes {
  label: Text,
  outline: Outline,
  banned_numerator: List<u8>,
  banned_denominator: List<u8>,
}

// Why a load was refused. It's the first of these that applies.
pub type LoadProblem =
  // The bytes aren't a save, or were cut short, added to or changed.
  | damaged
  // The save is intact, but in a later version of the format.
  | too_new
  | wrong_label(Labels)

pub data Labels { saved: Text, expected: Text }

LoadProblem is Shown {
  fn text(self) -> LogLine {
    match self {
      :damaged => "the save is damaged, or isn't a save"
      :too_new => "the save is in a later format, so it needs a newer version of norepeat"
      :wrong_label(Labels { saved, expected }) =>
        "the save has the label {saved}, but {expected} was expected"
    }
  }
}

// All that a sampler remembers.
pub data State { root: Node, banned: Fraction }

pub fn write_save(state: State, label: Str) -> List<u8> {
  contents = Contents {
    label,
    outline: Outline.of(state.root),
    banned_numerator: state.banned.numerator().bytes(),
    banned_denominator: state.banned.denominator().bytes(),
  }

  seal(version, bytes.encode(contents))
}

pub fn read_save(save: [u8], label: Str) -> State fails LoadProblem {
  envelope = unseal(save) else fail :damaged
  if envelope.version > version { fail :too_new }
  if envelope.version < version { fail :damaged }
  contents = bytes.try_decode<Contents>(envelope.contents) else fail :damaged
  state = contents.to_state() else fail :damaged
  if contents.label != label {
    fail :wrong_label(Labels { saved: contents.label, expected: label })
  }

  state
}

// Anyone can forge a checksum, so this returns none for what no sampler could hold.
fn Contents.to_state(self) -> State? {
  root = try @outline.to_tree()
  denominator = Nat.from_bytes(@banned_denominator)
  if denominator.is_zero() { return none }
  banned = Fraction.from_nats(Nat.from_bytes(@banned_numerator), denominator)
  if banned.compare(root.remaining().complement()) > 0 { return none }
  State { root, banned }
}
