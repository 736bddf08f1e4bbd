// Whether this is the window that the player is using. It's a port so that a test can say no.
import browser

pub port Attention {
  is_here() -> Bool
}

pub data WindowFocus {}

pub WindowFocus is Attention {
  fn is_here(self) -> Bool { document.has_focus() }
}
