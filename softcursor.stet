// Floats pointers and drag images over a framebuffer that has no hardware cursor.

pub module
