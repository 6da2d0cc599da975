// The ways in which a Screen's calls fail.
import ./geometry { Rect }

// The pointer has been removed, or its id is from a Screen with another number.
pub data UnknownPointer {}

UnknownPointer is Shown {
  fn text(self) -> Text { "the screen has no such pointer" }
}

// A pointer can't be tied to itself, or to anything that it carries.
pub data CircularTie {}

CircularTie is Shown {
  fn text(self) -> Text {
    "a pointer can't be tied to itself, or to anything that it carries"
  }
}

// A read asked for pixels that the screen doesn't have.
pub data OffScreen { rect: Rect }

OffScreen is Shown {
  fn text(self) -> Text {
    "the {@rect.width} by {@rect.height} pixels at ({@rect.x}, {@rect.y}) aren't all on the screen"
  }
}
