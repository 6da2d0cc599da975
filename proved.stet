// Stet looks for a library's laws in a file of this name. Ours are in proofs/session_laws.stet.
part proofs/session_laws

import ./framebuffer { Bitmap, Framebuffer, Pixel, copy_by_runs }
import ./geometry { Point, Rect }
import ./screen { PointerId, Screen, groups_hold_together, hiding_leaves_the_picture, ids_ran_out }
import ./shape { Shape }
import ./surface { Layer }
