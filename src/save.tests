import ./tests/player { state_after }

// The first ride has its star, a filled special and four undo steps.
pub fn played() -> Save { state_after("lllj 4ot 4O2").to_save() }

test "a save that's cut short, added to or changed in any byte isn't read" {
  contents = played().encode()
  expect decode(contents) == played() and decode(contents + [0]) is none
  for at in 0..contents.size {
    expect decode(contents[..at]) is none
    var changed = copy contents
    changed[at] ^= 1
    expect decode(changed) is none
  }
}
