// Where a pointer is pressed. It's in the window's pixels, so a scroll doesn't count as a move.
pub data Press { pointer: Int, is_mouse: Bool, x: F64, y: F64 }

pub fn Press.of(event: PointerEvent) -> Press {
  is_mouse = not event.touch and not event.pen
  Press { pointer: event.id, is_mouse, x: event.client_x, y: event.client_y }
}

// No hand keeps quite still, so a move this small isn't meant as a drag.
pub fn Press.is_slip(self, now: Press) -> Bool {
  (now.x - @x).hypot(now.y - @y) < if @is_mouse { 3.0 } else { 8.0 }
}
