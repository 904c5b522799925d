// What the user is looking at. This module knows nothing about the screen.
import ./folder { Source }

// The files are frozen because the event loop copies the App for each key.
pub type App { pub readonly files: Frozen<List<Source>>, pub selected: Size = 0 }

pub fn App.new(take files: List<Source>) -> App { App { files: Frozen.of(files) } }
