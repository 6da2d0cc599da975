// The calls that take every pointer off, and give the framebuffer back.
part of screen

// Takes every pointer off, and gives the framebuffer back.
pub fn Screen.close(take self) -> F {
  claim if @is_exact() { @is_picture_on(result) }

  display = @surface.close()

  // It writes just the pixels that change, once each. This can't be one of the claims, since the
  // count of writes ends with the Display.
  prove display.has_just_changes_since((old self).surface.display)
  display.into_frame()
}

// Lends `work` a new Screen, and closes it whether `work` returns or fails. Returns the result and
// the framebuffer, or passes the failure on.
pub fn Screen.run<F: Framebuffer, R: Any, E>(
  take frame: F,
  number: Int = 0,
  work: fn(edit Screen<F>) -> R fails E,
) -> (R, F) fails E {
  var loan = Loan { screen: Screen.new(frame, number) }
  answer = work(edit loan.screen) catch problem {
    _ = loan.close()
    fail problem
  }

  (answer, loan.close())
}

// A Screen that the compiler won't let go unclosed, on any path that returns or fails.
unique type Loan<F: Framebuffer> { screen: Screen<F> } must finish

// It runs as a cleanup, or a display that waits couldn't write once the task is canceled or late.
fn Loan.close(take self) -> F {
  claim if @screen.is_exact() { @screen.is_picture_on(result) }

  Loan { screen } = take self
  var open: Screen<F>? = screen  // A closure can't take what it captures, but it can empty this.
  as_cleanup(() => (open.take() else panic("the cleanup ran twice")).close())
}
