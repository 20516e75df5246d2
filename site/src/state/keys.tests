test "redo isn't undo, though a menu with an unsettled choice takes both" {
  undo = KeyEvent { key: each("z", "Z"), code: "KeyZ", ctrl: true }
  for (event, expected) in [
    (undo, (true, true)),
    (KeyEvent { ..undo, ctrl: false, meta: true }, (true, true)),
    (KeyEvent { ..undo, shift: true }, (false, true)),
    (KeyEvent { ..undo, ctrl: false }, (false, false)),
    (KeyEvent { ..undo, key: "y", code: "KeyY" }, (false, false)),
  ] {
    expect (is_undo(event), is_undo_or_redo(event)) == expected
  }
}
