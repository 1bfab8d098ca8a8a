// The pantries' travel windows, and their claims on the pallets.
part of state

pub fn State.set_window(edit self, pantry: Name, window: Window) { @windows.put(pantry, window) }
