// A press takes the focus from a field as it begins, but only clicks as it ends, and only if the
// same control is still there. So whatever leaving a field changes has to wait for the press.

// Call this on `mousedown`, which a tap sends too, just before the focus moves.
pub action begin() {
  restart if running

  // A drag or the browser's menu can swallow the release.
  await Window.wait_for(["mouseup", "dragend", "contextmenu", "keydown"])
  await sleep(0s)  // The click, and any change or submit that it causes, come first.
}

// For a link, so that what's waiting is done before the screen is left, and for a pick from a menu.
pub fn end() { begin.stop() }

pub fn wait_until_over() {
  if begin.running { await until not begin.running }
}
