// Floats pointers and drag images over a framebuffer that has no hardware cursor.

pub module

// A user's release has to prove each guard in a generic function without the help of our claims. So
// an index that needs them goes in a function that isn't generic or inline. The script
// slow/release_as_a_user.sh finds any that doesn't.
must only panic explicitly

import ./failures
import ./framebuffer
import ./geometry
import ./ink
import ./screen
import ./shape
import ./surface

pub type Screen<F: Framebuffer> = screen.Screen<F>
pub type PointerId = screen.PointerId
pub type Layer = surface.Layer
pub type Tie = screen.Tie
pub type UnknownPointer = failures.UnknownPointer
pub type CircularTie = failures.CircularTie
pub type OffScreen = failures.OffScreen

pub type Shape = shape.Shape
pub type Ink = ink.Ink
pub type UnknownSymbol = shape.UnknownSymbol

pub trait Framebuffer = framebuffer.Framebuffer
pub type Bitmap = framebuffer.Bitmap
pub type Pixel = framebuffer.Pixel
pub type WrongSize = framebuffer.WrongSize

pub type Point = geometry.Point
pub type Rect = geometry.Rect
