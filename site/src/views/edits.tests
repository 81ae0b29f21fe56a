import random

test "a run of typing is one step, until the caret moves or something is pasted" {
  var edits = Edits("A,0\n")
  edits.add("A,é\n", "insertText", 4)
  edits.add("A,é1\n", "insertText", 5)
  edits.add("A,é\n", "deleteContentBackward", 4)
  edits.add("BA,é\n", "insertText", 1)
  edits.add("BBA,é\n", "insertFromPaste", 2)
  for (before_caret, text) in [("B", "BA,é\n"), ("", "A,é\n"), ("A,0", "A,0\n")] {
    expect edits.step(:undo) == before_caret and edits.text == text
  }

  expect edits.step(:undo) is none and edits.text == "A,0\n"
  expect edits.step(:redo) == "A,é" and edits.text == "A,é\n"
}

test "whatever is edited, undo and redo give only texts that were held, and reach both ends" (
  seed: Int,
) {
  var rng = random.new(seed), edits = Edits("A,0,0\n")
  var held: List<Text> = ["A,0,0\n"]
  for _ in 0..rng.between(1, 12) {
    if rng.chance(0.3) {
      _ = edits.step(if rng.chance(0.6) { :undo } else { :redo })
      expect held.has(edits.text)
      continue
    }

    from = rng.between(0, edits.text.size)
    to = if rng.chance(0.5) { from } else { rng.between(from, edits.text.size) }
    start = edits.text[..from] + ["", "7", "B,1\n"][rng.below(3)]
    text = start + edits.text[to..]
    edits.add(text, if rng.chance(0.7) { "insertText" } else { "insertFromPaste" }, start.size)
    held.push(text)
  }

  latest = copy edits.text
  var steps = 0
  while edits.step(:undo) is not none {
    expect held.has(edits.text)
    steps += 1
  }

  expect edits.text == held[0]
  for _ in 0..steps { _ = edits.step(:redo) }
  expect edits.text == latest
}
