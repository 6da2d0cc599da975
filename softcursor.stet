// Floats pointers and drag images over a framebuffer that has no hardware cursor.
//
// This file has the public names. Read the rest in this order, from the calls down to the pixels.
//
//   screen, screen/        The public calls, and the rules that they keep.
//   failures               The ways in which those calls fail.
//   ties, group_placement  Which pointers carry which, and where that puts them.
//   copy_plan              How a copy is cut up to go around the pointers.
//   surface, surface/      The pointers, kept in step with the display.
//   patch, sprite          The picture that's saved beneath a pointer, and its shape at its place.
//   repair                 Which pixels a change to a pointer has to write.
//   display, framebuffer   The only way to the user's display, and what that has to provide.
//   shape, ink, geometry   The values that all of those use.
//
// Nothing in proofs/ or proved.stet runs. They have the claims' terms, the lemmas and the laws.
//
// Each of these words has one meaning. A Screen has a number, and a pointer has a serial. A pointer
// is visible if its own setting says so, and it's drawn if it also has no undrawn carrier.
// The picture is what the display would hold if no pointer had ever been shown.

pub module

// A user's release has to prove each guard in a generic function without the help of our claims. So
// an index that needs them goes in a function that isn't generic or inline. The script
// slow/release_as_a_user.sh finds any that doesn't.
must only panic explicitly

import ./failures
import ./framebuffer
import ./geometry
import ./ink
import ./screen
import ./shape
import ./surface

pub type Screen<F: Framebuffer> = screen.Screen<F>
pub type PointerId = screen.PointerId
pub type Layer = surface.Layer
pub type Tie = screen.Tie
pub type UnknownPointer = failures.UnknownPointer
pub type CircularTie = failures.CircularTie
pub type OffScreen = failures.OffScreen

pub type Shape = shape.Shape
pub type Ink = ink.Ink
pub type UnknownSymbol = shape.UnknownSymbol

pub trait Framebuffer = framebuffer.Framebuffer
pub type Bitmap = framebuffer.Bitmap
pub type Pixel = framebuffer.Pixel
pub type WrongSize = framebuffer.WrongSize

pub type Point = geometry.Point
pub type Rect = geometry.Rect
