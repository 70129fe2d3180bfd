import random { Rng }
import ./helpers { insert, with_text }
import ./model { Model }
import ./tree { Tree }

const pieces: List<Text> = ["a", "a", "b", "à", " ", "\n", "\u{a0}"]

fn random_text(edit rng: Rng) -> Text {
  List.filled_by(rng.below(4), _ => copy pieces[rng.below(pieces.size)]).join("")
}

test "texts compare as in the model, whichever elements are asked about in any order" (seed: u64) {
  var rng = random.new(seed), tree = Tree(), model = Model {}
  for last in 1..25 {
    change = insert(max(last - rng.below(4), 1), with_text("p", random_text(edit rng)))
    model = model.after(change) else panic("the change is valid")
    tree = tree.after([change])
  }

  page = Snapshot.of(tree)
  texts = List.filled_by(25, at => model.full_text(at))
  some_positions: List<Size> = List.filled_by(30, _ => Size(rng.below(25)))
  for positions in [some_positions, some_positions.sorted()] {
    for text in texts {
      part = text.first_chars(rng.below(6)).trim()
      expect equal_to(page, positions, text) == positions.filter(it => texts[it] == text)
      expect containing(page, positions, part) == positions.filter(it => texts[it].contains(part))
    }
  }
}
