// The contents of a save. Saves that one version writes have to load in every later one, so a
// change to these types needs a new version number, and a reader for each earlier one.
import big { Nat }
import bytes { Bytes }
import ../numbers/fraction { Fraction }
import ../numbers/ratio {
  equal_parts_compare_alike, equal_parts_fit_alike, fit_in_one, fitting_is_comparing, over,
}
import ../tree/node { Node }
import ./envelope { contents_in, is_intact, seal, unseal, version_in }
import ./outline { Outline }

// Version 2 only added kinds of entry, so one reader serves both.
const version: u32 = 2
const first_version: u32 = 1

data Contents is Bytes {
  label: Text,
  outline: Outline,
  banned_numerator: List<u8>,
  banned_denominator: List<u8>,
}

// Why a load was refused. It's the first of these that applies.
pub type LoadProblem =
  // The bytes aren't a save, or were cut short, added to or changed.
  | damaged
  // The save is intact, but in a later version of the format.
  | too_new
  | wrong_label(Labels)

pub data Labels { saved: Text, expected: Text }

LoadProblem is Shown {
  fn text(self) -> LogLine {
    match self {
      :damaged => "the save is damaged, or isn't a save"
      :too_new => "the save is in a later format, so it needs a newer version of norepeat"
      :wrong_label(Labels { saved, expected }) =>
        "the save has the label {saved}, but {expected} was expected"
    }
  }
}

// All that a sampler remembers.
pub data State { root: Node, banned: Fraction }

pub fn write_save(state: State, label: Str) -> List<u8> {
  claim is_intact(result) and is_save_of(result, state, label)

  contents = Contents {
    label,
    outline: Outline.of(state.root),
    banned_numerator: state.banned.numerator().bytes(),
    banned_denominator: state.banned.denominator().bytes(),
  }

  seal(version, bytes.encode(contents))
}

pub fn read_save(save: [u8], label: Str) -> State fails LoadProblem {
  claim if not is_intact(save) { fails :damaged }
  claim if succeeds { result.adds_up() }
  claim every saved: State {
    every name: Text {
      if is_save_of(save, saved, name) and saved.adds_up() {
        if name == label {
          succeeds and result.is_like(saved)
        } else {
          fails :wrong_label(labels) and labels.saved == name and labels.expected == label
        }
      }
    }
  }

  envelope = unseal(save) else fail :damaged
  if envelope.version > version { fail :too_new }
  if envelope.version < first_version { fail :damaged }
  contents = bytes.try_decode<Contents>(envelope.contents) else fail :damaged
  state = contents.to_state() else fail :damaged
  if contents.label != label {
    fail :wrong_label(Labels { saved: contents.label, expected: label })
  }

  state
}

// Anyone can forge a checksum, so this returns none for what no sampler could hold.
fn Contents.to_state(self) -> State? {
  claim if result is some(state) { state.adds_up() }
  claim every saved: State {
    if @holds(saved) and saved.adds_up() { result is some(state) and state.is_like(saved) }
  }

  root = try @outline.to_tree()
  denominator = Nat.from_bytes(@banned_denominator)
  if denominator.is_zero() { return none }
  banned = Fraction.from_nats(Nat.from_bytes(@banned_numerator), denominator)
  prove every saved: State {
    if @holds(saved) and saved.adds_up() { fit_in_one(root.left(), banned.ratio()) }
  } by {
    equal_parts_fit_alike(root.left(), saved.root.left(), banned.ratio())
  }

  prove every saved: State {
    if @holds(saved) and saved.adds_up() { root.liftable_ratio().is_at_most(banned.ratio()) }
  } by {
    equal_parts_compare_alike(
      root.liftable_ratio(),
      saved.root.liftable_ratio(),
      banned.ratio(),
      banned.ratio(),
    )
  }

  proof fitting_is_comparing(root.left(), banned.ratio())
  if banned.compare(root.remaining().complement()) > 0 { return none }
  if root.liftable().compare(banned) > 0 { return none }
  State { root, banned }
}

// Whether what's banned is part of what's covered, so that the drawn share isn't negative, and
// what can be lifted is part of what's banned.
spec fn State.adds_up(self) -> Bool {
  fit_in_one(@root.left(), @banned.ratio()) and @root.liftable_ratio().is_at_most(@banned.ratio())
}

spec fn State.is_like(self, other: State) -> Bool {
  @root.is_like(other.root) and @banned.ratio() == other.banned.ratio()
}

spec fn is_save_of(save: [u8], state: State, label: Str) -> Bool {
  is_intact(save) and version_in(save) == version and any contents: Contents {
    bytes.spells(contents_in(save), contents) and contents.label == label and contents.holds(state)
  }
}

spec fn Contents.holds(self, state: State) -> Bool {
  @outline.is_of(state.root)
    and over(big_endian(@banned_numerator), big_endian(@banned_denominator)) == state.banned.ratio()
}
